@import "stet/look";

/* The build works out the page's colors from this one. A screen's own styles are beside its code. */
@palette { color: #1d4f9c; gray: cool }

.me { display: flex; align-items: center; gap: .5rem; color: inherit; text-decoration: none; line-height: 1.2 }
.me small { display: block; color: var(--muted-foreground) }

.subnav { display: flex; gap: 1.5rem; border-bottom: 1px solid var(--border) }
.subnav a { padding-bottom: .625rem; margin-bottom: -1px; color: var(--muted-foreground); font-weight: 500; text-decoration: none }
.subnav a[aria-current] { border-bottom: 2px solid var(--primary); color: var(--foreground) }

.sign-in { width: 100%; max-width: 22.5rem; margin-inline: auto }
.signed-out { visibility: hidden }
.sign-in-again { width: 26rem; border: 0; background: none; box-shadow: none }
.sign-in-again[open] { display: grid; gap: 1rem }
.sign-in-again > .row { order: -1 }
.sign-in-again::backdrop { background: var(--background) }
