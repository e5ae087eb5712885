.sewing-table { display: grid; grid-template-columns: minmax(0, 1fr); gap: .75rem }
.sewing-table > * { margin: 0 }

.forecast { display: flex; align-items: center; min-height: 3.6rem; padding: .4rem .75rem; border: 1px dashed var(--input); border-radius: var(--radius); overflow-wrap: anywhere }
.forecast.scoring { background: var(--highlight); font-weight: 600 }
input[name=note] { width: 100% }

@media (width < 56rem) {
  .sewing-table { gap: .5rem; padding: .6rem .75rem; scroll-margin-bottom: 3.75rem }
  .forecast { min-height: 3.75rem; padding-block: .1rem; font-size: .875rem; line-height: 1.25 }
}
