.welcome { display: grid; grid-template-columns: minmax(0, 24rem); gap: 1.5rem 5rem; place-content: center; min-height: 100dvh; padding: 2rem 1.5rem }
h1 { font-size: 2.6rem }
hgroup p { font-size: 1.05rem }
.showpiece { align-self: center; border: .7rem solid #293f73; border-radius: .5rem; box-shadow: 0 1rem 2.5rem -.75rem #2b1a0e88 }

@media (min-width: 56rem) {
  .welcome { grid-template-columns: 24rem minmax(0, 30rem) }
  .showpiece { grid-area: 1 / 2 / span 2; rotate: 2deg }
}
