/* A pattern in a drawing that has `display: none` paints nothing. */
.prints { position: absolute; width: 0; height: 0 }
.print { fill: none; stroke: #fff; stroke-opacity: .2; stroke-width: .5; stroke-linecap: round }
.print.on-pale { stroke: #4a3018; stroke-opacity: .17 }

.piece { stroke: #2b1a0e; stroke-opacity: .22; stroke-width: .5; stroke-linejoin: round }
.swatch { flex: none; width: var(--swatch, 2rem); height: var(--swatch, 2rem); border-radius: 3px }

.cloth { display: block; width: 100%; height: 100%; overflow: visible }
.backing { fill: var(--backing) }
.basting { fill: none; stroke: var(--basting); stroke-width: .6; stroke-dasharray: 2.5 }
