.gap { fill: var(--backing) }
.sign, .sign-shadow { fill: none; stroke-linecap: round; stroke-linejoin: round; vector-effect: non-scaling-stroke }
.sign-shadow { stroke: #2b1a0e; stroke-width: 6px }
.sign { stroke: #ffd75e; stroke-width: 3px }

.symmetries { display: flex; gap: .15rem; margin-top: .25rem }
.symmetry-icon { width: 1.35rem; height: 1.35rem; fill: none; stroke: currentColor; stroke-width: 1.3; stroke-linecap: round }
.symmetry-icon rect { stroke-opacity: .3 }

.moving { transform-box: fill-box; transform-origin: center }
.left_right { --axis: 90deg }
.top_bottom { --axis: 0deg }
.falling_diagonal { --axis: 45deg }
.rising_diagonal { --axis: -45deg }
.half_turn { --angle: 180deg }
.quarter_turn { --angle: 90deg }

@media (prefers-reduced-motion: no-preference) {
  .moving { animation: mirror 1.4s .15s ease-in-out }
  .half_turn, .quarter_turn { animation-name: turn }
}

@keyframes mirror {
  from { transform: rotate(var(--axis)) scaleY(1) rotate(calc(-1 * var(--axis))) }
  to { transform: rotate(var(--axis)) scaleY(-1) rotate(calc(-1 * var(--axis))) }
}

@keyframes turn {
  to { transform: rotate(var(--angle)) }
}
