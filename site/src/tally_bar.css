.bar, i { background: color-mix(in srgb, var(--muted-foreground) 18%, transparent) }
.bar { display: flex; width: 100%; min-width: 6rem; height: .875rem; border-radius: .25rem; overflow: hidden; print-color-adjust: exact }
.senior { background: var(--senior-failed) }
.routine { background: var(--routine-failed) }
small { display: block; color: var(--muted-foreground) }

.legend { display: flex; flex-wrap: wrap; gap: .25rem 1.25rem; color: var(--muted-foreground); font-size: .875rem }
i { display: inline-block; width: .75rem; height: .75rem; margin-right: .375rem; border-radius: .2rem; vertical-align: -.05rem; print-color-adjust: exact }
