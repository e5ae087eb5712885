.sketch-pad { display: grid; grid-template-columns: minmax(0, 1fr); gap: .75rem; outline: none }
.sketch-pad > * { margin: 0 }

.place { display: flex; flex-wrap: wrap; gap: .4rem .75rem }
.place label { display: flex; align-items: center; gap: .35rem; font-weight: normal }
.place select { width: auto; min-width: 0 }
.repeats { display: flex; align-items: center; gap: .25rem }
.repeats :global(.symmetries) { margin: 0; gap: .25rem }
.repeats :global(button) { width: 2.5rem; height: 2.5rem }
.repeats :global([aria-pressed=true]) { background: var(--primary); color: var(--primary-foreground) }
.advice { min-height: 2lh }

.sheet { fill: #fff; stroke: #4a443e; stroke-width: .6; stroke-dasharray: 2.5 1.5 }
.clash { fill: #fff; stroke: #c4161c; stroke-width: 2.5; stroke-linecap: round }

@media (width < 56rem) {
  .sketch-pad { gap: .5rem; padding: .6rem .75rem }
  .place { column-gap: .5rem; font-size: .85rem }
  .place label { gap: .25rem; font-size: inherit }
}
