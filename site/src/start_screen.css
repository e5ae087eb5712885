.start { display: grid; gap: 2.5rem; grid-template-columns: repeat(auto-fit, minmax(min(22rem, 100%), 1fr)); align-items: start }
.numbers { display: grid; grid-template-columns: repeat(3, minmax(0, 1fr)); gap: .75rem }

.bolts { display: grid; grid-template-columns: repeat(auto-fill, minmax(4.25rem, 1fr)); gap: .4rem; width: 100% }
.bolt {
  --swatch: 2.75rem;
  position: relative; display: flex; flex-direction: column; align-items: center; gap: .25rem;
  padding: .5rem .25rem .3rem; border: 2px solid transparent; border-radius: var(--radius);
  font-size: .8rem;
}
.bolt input { position: absolute; inset: 0; width: 100%; height: 100%; margin: 0; opacity: 0; cursor: pointer }
.bolt:has(:checked) { border-color: var(--foreground); font-weight: 600 }
.bolt:has(:focus-visible) { outline: 2px solid var(--ring); outline-offset: 2px }

figure { display: grid; gap: 1rem; margin: 0; text-align: center }
.sampler { height: min(28rem, 90vw) }
