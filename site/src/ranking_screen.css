.ranking { margin: 0; padding: 0; list-style: none; overflow: hidden }
li { position: relative; display: grid; grid-template-columns: 1.5rem minmax(0, 3fr) minmax(0, 2fr) 4.5rem; align-items: center; gap: .25rem 1rem; margin: 0; padding: .75rem 1rem }
li + li { border-top: 1px solid var(--border) }
li:hover { background: var(--muted) }
small { display: block; color: var(--muted-foreground) }

.place { color: var(--muted-foreground); font-size: 1.125rem; font-weight: 600; text-align: center }
.question { overflow-wrap: anywhere }
.question a { margin-right: .5rem; color: inherit; font-weight: 600; text-decoration: none }
.question a::after { content: ""; position: absolute; inset: 0 }
.share { text-align: right; font-variant-numeric: tabular-nums; line-height: 1.25 }
.share strong { font-size: 1.25rem }
.agreed .share strong { color: var(--muted-foreground); font-weight: 400 }

@media (max-width: 40rem) {
  li { grid-template-columns: 1rem minmax(0, 1fr) 4rem; column-gap: .75rem }
  .place { align-self: start; font-size: 1rem }
  .question { grid-column: 2 / -1 }
  .chart { grid-column: 2 }
}
