.lists { display: grid; grid-template-columns: minmax(0, 1fr); gap: 2rem }
.my-actions { display: grid; grid-template-columns: minmax(0, 1fr); gap: .75rem }
.my-actions h2 { margin: 0 }
.my-actions > .row > button { height: 2.5rem }
.progress { display: grid; grid-template-columns: auto 1fr; align-items: center; gap: .25rem .625rem; margin-bottom: .5rem }
.progress progress, .progress small { grid-column: 2; width: 100% }
.progress small { color: var(--muted-foreground) }
.with-aside > aside h2.second { margin-top: 1rem }
.tile small { display: block; color: var(--muted-foreground) }

.mark-key { display: flex; gap: 1rem; padding-left: 2rem; color: var(--muted-foreground); font-size: .875rem }
.mark-key > span { display: flex; align-items: center; gap: .375rem }
.mark-key .level-mark { width: .875rem; height: .875rem; border-radius: .2rem }
