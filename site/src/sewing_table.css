.sewing-table { display: grid; grid-template-columns: minmax(0, 1fr); gap: .75rem }
.sewing-table > * { margin: 0 }

.choices { display: grid; grid-template-columns: 2.75rem repeat(6, minmax(0, 2.5rem)); gap: .6rem; align-items: center }
.choice { --swatch: 100%; position: relative; display: flex; aspect-ratio: 1; border-radius: 3px }
.choice input { position: absolute; inset: 0; width: 100%; height: 100%; margin: 0; border-radius: 0; opacity: 0; cursor: pointer }
.choice:has(:checked:enabled) { box-shadow: 0 0 0 2px var(--card), 0 0 0 4px var(--foreground) }
.choice:has(:focus-visible) { outline: 2px solid var(--ring); outline-offset: 5px }
.choice:has(:disabled) { opacity: .25 }

.forecast { display: flex; align-items: center; min-height: 3.6rem; padding: .4rem .75rem; border: 1px dashed var(--input); border-radius: var(--radius); overflow-wrap: anywhere }
.forecast.scoring { background: var(--highlight); font-weight: 600 }
input[name=note] { width: 100% }

@media (width < 56rem) {
  .sewing-table { gap: .5rem; padding: .6rem .75rem; scroll-margin-bottom: 3.75rem }
  .choices { grid-template-columns: 2.75rem repeat(6, minmax(0, 2.25rem)) }
  .forecast { min-height: 3.75rem; padding-block: .1rem; font-size: .875rem; line-height: 1.25 }
}
