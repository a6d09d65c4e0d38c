h1, dd, li, .next { overflow-wrap: anywhere }

.facts { display: flex; flex-wrap: wrap; gap: .75rem 2.5rem }
.facts dt { color: var(--muted-foreground); font-size: .875rem; font-weight: 400 }
.facts dd { margin: 0; font-weight: 600 }
.next h2, .next p { margin: 0 }
.owner { display: grid; gap: .25rem }
.owner :global(input) { width: 100% }

.history > li { flex-wrap: wrap; align-items: baseline; gap: .125rem 1.5rem }
.history > li > div { display: grid; flex: 1 1 20rem; gap: .125rem }
.history > li > small { color: var(--muted-foreground) }
