h1 { overflow-wrap: anywhere }
.totals { display: flex; gap: 1.75rem; margin: 0 }
.totals div { display: block }
.totals dt { color: var(--muted-foreground); font-size: .8rem }
.totals dd { margin: 0; font: 600 1.4rem var(--font-heading); white-space: nowrap }

.workroom { display: grid; grid-template-columns: minmax(0, 1fr); gap: 1.25rem 2.5rem; align-items: start }
.frame { display: grid; grid-template-columns: minmax(0, 1fr); gap: .85rem }
.patch-label { --swatch: 1.5rem; display: flex; justify-content: center; align-items: center; gap: .6rem; overflow-wrap: anywhere }

@media (min-width: 56rem) {
  .workroom { grid-template-columns: minmax(0, 1fr) 25rem }
  .frame { position: sticky; top: 4.5rem }
}
