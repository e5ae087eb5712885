.quilt-label {
  display: grid; gap: .5rem; padding: 1.75rem;
  background: var(--card); border: 1px solid var(--border); border-radius: 3px;
  outline: 1.5px dashed var(--basting); outline-offset: -.6rem;
  text-align: center; overflow-wrap: anywhere;
}
.dedication { font: italic 1.3rem/1.35 var(--font-heading) }
