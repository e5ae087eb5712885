.quilt-label {
  display: grid; gap: .5rem; padding: 1.75rem;
  background: var(--card); border: 1px solid var(--border); border-radius: 3px;
  outline: 1.5px dashed var(--basting); outline-offset: -.6rem;
  text-align: center; overflow-wrap: anywhere;
}
.dedication { font: italic 1.3rem/1.35 var(--font-heading) }

.replay { display: grid; grid-template-columns: 6rem minmax(0, 1fr); gap: .25rem 1rem; align-items: center; flex: 0 1 32rem; order: -1 }
.replay small { grid-column: 1 / -1; text-align: center }
