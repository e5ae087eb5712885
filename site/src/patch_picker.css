.choices { display: grid; grid-template-columns: 2.75rem repeat(6, minmax(0, 2.5rem)); gap: .6rem; align-items: center }
.choice { --swatch: 100%; position: relative; display: flex; aspect-ratio: 1; border-radius: 3px }
.choice input { position: absolute; inset: 0; width: 100%; height: 100%; margin: 0; border-radius: 0; opacity: 0; cursor: pointer }
.choice:has(:checked:enabled) { box-shadow: 0 0 0 2px var(--card), 0 0 0 4px var(--foreground) }
.choice:has(:focus-visible) { outline: 2px solid var(--ring); outline-offset: 5px }
.choice:has(:disabled) { opacity: .25 }

@media (width < 56rem) {
  .choices { grid-template-columns: 2.75rem repeat(6, minmax(0, 2.25rem)) }
}
