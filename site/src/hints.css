.sparkle { fill: #ffd75e; stroke: #7a5410; stroke-width: .8; stroke-linejoin: round }
