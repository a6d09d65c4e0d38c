.audit { max-width: 52rem }
form { display: grid; gap: .75rem; max-width: none; counter-reset: check }
.checks:not([hidden]) { display: contents }

.check { display: grid; grid-template-columns: minmax(0, 1fr) 15rem; align-items: center; gap: .375rem 1.5rem; padding: 1rem 1rem 1rem 3rem; position: relative; counter-increment: check }
.check::before { content: counter(check); position: absolute; top: 1.05rem; left: 1.1rem; color: var(--muted-foreground); font-weight: 600 }
.wording { align-self: start; overflow-wrap: anywhere }
.wording strong { font-size: 1.0625rem }
.wording p { margin: .125rem 0 0; color: var(--muted-foreground) }
.reminder { display: grid; margin-top: .5rem; padding-left: .625rem; border-left: 3px solid var(--border); font-size: .875rem }
.reminder span { font-weight: 500 }
.last-fail { border-color: var(--destructive) }
.fix { border-color: var(--primary) }
.note { grid-column: 1 / -1; margin-top: .375rem }
.note textarea { width: 100%; min-height: 2.5rem }
.check > .link { grid-column: 1; justify-self: start; font-size: .875rem }

/* These are large enough to press with a gloved hand. */
.verdicts { display: grid; grid-template-columns: 1fr 1fr; gap: .5rem }
.verdicts label { position: relative; display: flex; align-items: center; justify-content: center; gap: .375rem; height: 3.25rem; border: 1px solid var(--input); border-radius: var(--radius); font-size: 1rem; font-weight: 600 }
.verdicts input { position: absolute; inset: 0; z-index: 1; width: 100%; height: 100%; margin: 0; opacity: 0; cursor: pointer }
.verdicts label:has(:focus-visible) { outline: 2px solid var(--ring); outline-offset: 2px }
.pass { --chosen: #15733c }
.fail { --chosen: #c02626 }
.verdicts label:hover { border-color: var(--chosen) }
.verdicts label:has(:checked) { border-color: var(--chosen); background: var(--chosen); color: #fff }

.submit-bar { display: flex; align-items: center; gap: 1.5rem; padding: .75rem 0; border-top: 1px solid var(--border); background: var(--background) }
.submit-bar > div { display: grid; flex: 1; gap: .25rem }
.submit-bar progress { width: 100% }
.submit-bar button { height: 3rem; padding-inline: 1.5rem }

@media (min-width: 48rem) {
  .submit-bar { position: sticky; bottom: 0; z-index: 2 }
}

@media (max-width: 40rem) {
  .check { grid-template-columns: minmax(0, 1fr); gap: .625rem; padding-left: 1rem }
  .check::before { left: 1rem }
  .wording { padding-left: 1.5rem }
}
