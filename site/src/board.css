/* The quilt is as wide as it can be while its whole height stays in the window. */
.board {
  position: relative;
  width: min(100%, var(--board-height, max(100dvh - 18.5rem, 26rem)) * var(--columns) / var(--rows));
  margin-inline: auto;
  scroll-margin-top: 3.5rem;
  border: .6rem solid var(--binding, var(--wood));
  border-radius: .5rem;
  box-shadow: 0 .5rem 1.5rem -.5rem #2b1a0e66;
}

[role=grid] { position: absolute; inset: 0; display: grid; grid-auto-rows: minmax(0, 1fr); direction: ltr }
[role=row] { display: grid; grid-auto-flow: column; grid-auto-columns: minmax(0, 1fr) }
[role=gridcell] { position: relative }

button { position: absolute; inset: 0; width: 100%; height: 100%; min-height: 0; border-radius: 0; background: none; cursor: pointer; scroll-margin-block: 3.75rem }
button:hover { background: #ffffff38 }
button:focus-visible { z-index: 2; outline: 3px solid var(--ring); outline-offset: 2px }
[aria-selected=true] button { z-index: 1; background: none; border-radius: 2px; box-shadow: 0 0 0 2px #fff, 0 0 0 4px #2b1a0e, 0 4px 12px 3px #0006 }
