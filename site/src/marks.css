.tape, .thread { fill: none; vector-effect: non-scaling-stroke }
.tape { stroke: #1d1209; stroke-width: 4.2px }
.thread { stroke-width: 2.2px; stroke-dasharray: 9 2 }
.thread-0 { stroke: #fffdf5 }
.thread-1 { stroke: #4fe0ff }
.thread-2 { stroke: #ff9be0 }
.thread-3 { stroke: #9cf25a }
.thread-4 { stroke: #ffab5c }
.preview .tape { stroke-width: 6px }
.preview .thread { stroke: #ffd75e; stroke-width: 3px; stroke-dasharray: none }
.paper { fill: #fff; stroke: #4a443e; stroke-width: .8; stroke-dasharray: 2.5 1.5 }

@media (min-width: 56rem) {
  .tape { stroke-width: 5.2px }
  .thread { stroke-width: 3px }
}
