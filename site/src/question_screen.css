.back { display: inline-flex; align-items: center; gap: .25rem; text-decoration: none }
h1, li { overflow-wrap: anywhere }

.verdicts { display: grid; grid-template-columns: 1fr 1fr; gap: .5rem; margin: .5rem 0 .75rem }
.verdicts > div { display: grid; align-content: space-between; padding: .75rem 1rem; border-radius: var(--radius); background: var(--muted) }
.verdicts dt { font-size: .875rem; font-weight: 400; color: inherit }
.verdicts dd { margin: 0; font-size: 1.75rem; font-weight: 650 }
.verdicts > .senior { --tone: var(--senior-failed) }
.verdicts > .routine { --tone: var(--routine-failed) }
.verdicts > :is(.senior, .routine) { background: color-mix(in srgb, var(--tone) 14%, var(--card)); box-shadow: inset 4px 0 var(--tone) }

.wordings > li { flex-wrap: wrap }
.wordings > li > div { flex: 1 1 20rem }
.result { display: grid; flex: 0 0 16rem; gap: .25rem; font-size: .875rem }

.cases > li { display: grid; grid-template-columns: minmax(0, 2fr) minmax(0, 3fr) minmax(0, 3fr); align-items: start; gap: .5rem 1.5rem }
.said { display: grid; gap: .25rem }
.said > span { display: flex; align-items: center; gap: .5rem }
.said q { padding-left: 1.875rem; color: var(--muted-foreground) }

@media (max-width: 40rem) {
  .cases > li { grid-template-columns: minmax(0, 1fr) }
}
