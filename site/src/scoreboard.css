.scoreboard { margin-bottom: .5rem }
.quilter { display: flex; align-items: center; gap: .5rem; text-align: start; overflow-wrap: anywhere }
.quilter[aria-pressed=true] { color: var(--primary-text); font-weight: 600; background: none }
