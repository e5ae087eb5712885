.scoreboard { margin-bottom: .5rem }
.quilter { display: flex; align-items: center; gap: .5rem; text-align: start; overflow-wrap: anywhere }
.quilter[aria-pressed=true] { color: var(--primary-text); font-weight: 600; background: none }
.place { flex: none; min-width: 1.1rem; font: 600 1.1rem var(--font-heading) }
.name { min-width: 7.5rem; max-width: 12rem }
