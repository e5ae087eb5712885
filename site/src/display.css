.display, #frame, .beside { display: grid; grid-template-columns: minmax(0, 1fr) }
.display { gap: 1rem 2.5rem; align-items: start }
#frame { gap: .75rem; scroll-margin-top: 4.5rem }
.beside { gap: 1rem }
.controls { --gap: .5rem 1.5rem; justify-content: center }

@media (min-width: 56rem) {
  .display { grid-template-columns: minmax(0, 1fr) 28rem }
  #frame { position: sticky; top: 4.5rem }
}
