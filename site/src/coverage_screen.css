.key { display: flex; flex-wrap: wrap; gap: .5rem 1.25rem; color: var(--muted-foreground); font-size: .875rem }
.key > span { display: flex; align-items: center; gap: .375rem }
.key .differs { background: var(--muted) }

.grid { padding: 0; overflow-x: auto }
table { width: 100%; margin: 0 }
:is(th, td) { padding: .375rem .125rem; text-align: center; vertical-align: middle }
thead th { min-width: 1.75rem; line-height: 1.25 }
th small { display: block; color: var(--muted-foreground); font-weight: 400 }
th:first-child { position: sticky; left: 0; z-index: 1; min-width: 8rem; padding-inline: .75rem; background: var(--card); text-align: left; line-height: 1.25; white-space: normal }
th[aria-current], th[aria-current] small { background: var(--primary); color: var(--primary-foreground) }
.weekend { background: var(--muted) }

.level-mark { position: relative; vertical-align: middle; text-decoration: none; print-color-adjust: exact }
.missed { outline: 1.5px dashed var(--destructive); outline-offset: -1px }
a.missed { outline-offset: 1.5px }
.differs::after { content: ""; position: absolute; top: -.25rem; right: -.25rem; width: .7rem; height: .7rem; border: 1.5px solid var(--card); border-radius: 50%; background: var(--senior-failed) }

/* Paper can't be scrolled, so the days share what's left of its width. */
@media print {
  .key, .grid { print-color-adjust: exact }
  .grid { overflow: visible; break-inside: auto; border: 0 }
  table { table-layout: fixed; font-size: 8pt }
  tr { break-inside: avoid }
  :is(th, td) { padding-inline: 0; font-size: inherit }
  th small { font-size: inherit }
  thead th { min-width: 0 }
  th:first-child { position: static; width: 16%; min-width: 0; padding-inline: 0 .25rem; overflow-wrap: anywhere }
  td .level-mark { width: min(1.375rem, 2.1vw); height: min(1.375rem, 2.1vw); border-radius: .2rem; font-size: inherit }
  td .differs::after { width: .55rem; height: .55rem; right: -.125rem }
  td a.missed { outline-offset: .5px }
}
