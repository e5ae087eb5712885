.quilt-card { position: relative; display: flex; flex-direction: column; align-items: start; gap: .4rem; margin: 0; overflow-wrap: anywhere; transition: box-shadow .2s }
.quilt-card:hover { box-shadow: 0 .5rem 1.5rem -.5rem #2b1a0e55 }
h2 a { color: inherit; text-decoration: none }
h2 a::after { content: ""; position: absolute; inset: 0 }

.wall { display: grid; place-items: center; width: 100%; min-height: 17rem; margin-bottom: .6rem }
.hanging {
  box-sizing: content-box;
  width: min(100% - .8rem, 16rem * var(--columns) / var(--rows));
  border: .4rem solid var(--binding, var(--wood));
  border-radius: .35rem;
  box-shadow: 0 .35rem .9rem -.35rem #2b1a0e77;
}
.quilt-card > :global(*) { margin-top: 0 }
