.question { display: flex; flex: 1; flex-wrap: wrap; align-items: center; gap: .25rem .5rem; min-width: 0 }
.question > div { flex: 1 1 16rem; min-width: 0; overflow-wrap: anywhere }
.question small { display: block; color: var(--muted-foreground) }
