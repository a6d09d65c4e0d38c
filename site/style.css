@import "stet/look";

/* The build works out the page's colors from this one. A screen's own styles are beside its code. */
@palette { color: #1d4f9c; gray: cool }

:root {
  --font-size: 15px;

  /* Orange and blue are the two ways to disagree. Green and red are only for a pass and a fail. */
  --senior-failed: light-dark(#d9620a, #fb923c);
  --routine-failed: light-dark(#3b82c4, #7ab8f0);
  --differs-tint: light-dark(#fff6ea, #2e2113);
}

/* A level's color gets deeper as it gets more senior. */
.team_leader { --level: light-dark(#d3e3fb, #2b3f60); --on-level: light-dark(#14294b, #dbe8fc) }
.supervisor { --level: #3468bd; --on-level: #fff }
.manager { --level: light-dark(#14294b, #dbe8fc); --on-level: light-dark(#fff, #14294b) }
.level-mark { display: inline-grid; place-items: center; flex: none; width: 1.375rem; height: 1.375rem; border-radius: .3rem; background: var(--level); color: var(--on-level); font-size: .75rem; font-weight: 700 }

.level-mark.is-due { border: 1px dashed var(--input); background: none; color: var(--muted-foreground) }
.level-mark.is-overdue { border: 1.5px solid var(--destructive); background: none; color: var(--destructive) }

.with-aside { display: grid; grid-template-columns: minmax(0, 1fr) 18rem; align-items: start; gap: 2rem }
.with-aside > aside { display: grid; gap: .5rem; overflow-wrap: anywhere }
.with-aside > aside h2 { margin: 0 0 .25rem }
@media (max-width: 60rem) { .with-aside { grid-template-columns: minmax(0, 1fr) } }

/* Each note is a q. These are whole and keep their lines, even in a list, where the look would cut small print short. */
q, .standard { white-space: pre-wrap; overflow-wrap: anywhere }

/* A small card that's a link. */
.tile { display: grid; gap: .375rem; padding: .75rem; border: 1px solid var(--border); border-radius: var(--radius); background: var(--card); color: inherit; text-decoration: none }
.tile:hover, .tile[aria-current] { border-color: var(--primary) }
.badges { display: flex; flex-wrap: wrap; gap: .25rem }

.me { display: flex; align-items: center; gap: .5rem; color: inherit; text-decoration: none; line-height: 1.2 }
.me small { display: block; color: var(--muted-foreground) }
.brand { white-space: nowrap }
@media (max-width: 68rem) { .me .who { display: none } }
/* A tablet's bar has room for a manager's six links, but not for their icons too. */
@media (48rem < width <= 62rem) { .shell > header nav svg { display: none } }

.alert { max-width: none }
.empty > .row, .empty > .button, .empty > button { margin-top: .75rem }
.filters select { width: auto }

.month-picker strong { min-width: 8.5rem; text-align: center }

.subnav { display: flex; gap: 1.5rem; border-bottom: 1px solid var(--border) }
.subnav a { padding-bottom: .625rem; margin-bottom: -1px; color: var(--muted-foreground); font-weight: 500; text-decoration: none }
.subnav a[aria-current] { border-bottom: 2px solid var(--primary); color: var(--foreground) }

.sign-in { width: 100%; max-width: 22.5rem; margin-inline: auto }
/* A modal dialog doesn't inherit its visibility. */
.signed-out, .signed-out dialog { visibility: hidden }
.sign-in-again { width: 26rem; border: 0; background: none; box-shadow: none }
.sign-in-again[open] { display: grid; gap: 1rem }
.sign-in-again > .row { order: -1 }
.sign-in-again::backdrop { background: var(--background) }

/* Paper can't be scrolled, so a long name mustn't push a table's last columns off it. */
@media print {
  hgroup, td.wrap { overflow-wrap: anywhere }
  td:first-child, td:first-child + td { min-width: 4rem; overflow-wrap: anywhere }
  .columns { --column-width: 100% }
}
