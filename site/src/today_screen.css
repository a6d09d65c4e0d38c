.lists { display: grid; grid-template-columns: minmax(0, 1fr); gap: 2rem }
.progress { display: grid; grid-template-columns: auto 1fr; align-items: center; gap: .25rem .625rem; margin-bottom: .5rem }
.progress progress, .progress small { grid-column: 2; width: 100% }
.progress small { color: var(--muted-foreground) }
.with-aside > aside h2.second { margin-top: 1rem }
.tile small { display: block; color: var(--muted-foreground) }
