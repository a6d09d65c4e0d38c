.headline { font-size: 1.0625rem }

.answers { --columns: minmax(0, 3fr) minmax(0, 2fr); padding: 0; overflow: hidden }
.answers.paired { --columns: minmax(0, 3fr) minmax(0, 2fr) minmax(0, 2fr) }
.heads, li { display: grid; grid-template-columns: var(--columns); gap: .5rem 1rem; margin: 0; padding: .75rem 1rem }
.heads { background: var(--muted) }
ol { margin: 0; padding: 0; list-style: none }
li { border-top: 1px solid var(--border); overflow-wrap: anywhere }
li strong { display: block; font-weight: 500 }
li.differs { background: var(--differs-tint); box-shadow: inset 4px 0 var(--senior-failed) }

.auditor { display: flex; align-items: center; gap: .5rem; font-weight: 600 }
.auditor small { color: var(--muted-foreground); font-weight: 400 }
.given { display: grid; justify-items: start; align-content: start; gap: .25rem }
.given q { color: var(--muted-foreground) }
.to-action { display: inline-block; margin-top: .25rem; font-size: .875rem }

@media (max-width: 40rem) {
  .answers { --columns: minmax(0, 1fr) }
  .answers.paired { --columns: minmax(0, 1fr) minmax(0, 1fr) }
  li > :first-child { grid-column: 1 / -1 }
  .heads > span { display: none }
}
