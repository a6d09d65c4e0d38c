h2 { margin: 0 0 .75rem }
ul { margin: 0; padding: 0; list-style: none }
li { display: flex; align-items: center; gap: .5rem 1.25rem; margin: 0; padding: .75rem 1rem }
li + li { border-top: 1px solid var(--border) }

.about { display: flex; flex: 1; flex-wrap: wrap; align-items: center; gap: .125rem .5rem; min-width: 0; overflow-wrap: anywhere }
.about small { flex-basis: 100%; color: var(--muted-foreground) }
.about a { color: inherit }
.marks { display: flex; gap: .25rem }
.action { flex: none; width: 7.5rem }
.action a { width: 100%; height: 2.5rem }

@media (max-width: 40rem) {
  li { flex-wrap: wrap; justify-content: space-between }
  .about { flex-basis: 100% }
}
