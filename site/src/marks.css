.shadow, .thread { fill: none; vector-effect: non-scaling-stroke }
.shadow { stroke: #2b1a0e; stroke-opacity: .6; stroke-width: 3px }
.thread { stroke: #fffdf5; stroke-width: 1.5px; stroke-dasharray: 5 4; stroke-linecap: round }
.preview-outline .shadow { stroke-opacity: .85; stroke-width: 6px }
.preview-outline .thread { stroke: #ffd75e; stroke-width: 3px; stroke-dasharray: none }
.sparkle { fill: #ffd75e; stroke: #7a5410; stroke-width: .8; stroke-linejoin: round }
