.totals { display: flex; gap: 1.75rem; margin: 0 }
.totals:not(:last-child) { margin-inline-end: 1.5rem }
.totals div { display: block }
.totals dt { color: var(--muted-foreground); font-size: .8rem }
.totals dd { margin: 0; font: 600 1.4rem var(--font-heading); white-space: nowrap }
