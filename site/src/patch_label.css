.patch-label { --swatch: 1.5rem; display: flex; justify-content: center; align-items: center; gap: .6rem; overflow-wrap: anywhere }
q { margin-inline-end: .75rem }
