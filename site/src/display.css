.display, .frame, .beside { display: grid; grid-template-columns: minmax(0, 1fr) }
.display { gap: 1rem 2.5rem; align-items: start }
.frame { gap: .75rem }
.beside { gap: 1rem }
.controls { --gap: .5rem 1.5rem; justify-content: center }

@media (min-width: 56rem) {
  .display { grid-template-columns: minmax(0, 1fr) 28rem }
  .frame { position: sticky; top: 4.5rem }
}

/* In one column, an open quilt has its tools straight under it, and leaves room for them. */
@media (width < 56rem) {
  .display.open { --board-height: max(100dvh - var(--look-bars) - 21rem, 22.5rem); gap: .6rem }
  .open .frame, .open .beside { display: contents }
  .open .controls, .open .lists { order: 1; margin-top: .4rem }
}
