.sketches { display: grid; grid-template-columns: minmax(0, 1fr); gap: .5rem; margin-bottom: 1rem; outline: none }
.sketches > *, h2 { margin: 0 }
.list { --swatch: 3rem; max-height: 16rem; overflow-y: auto; overflow-wrap: anywhere }
li > button { flex: none; width: auto }
.actions { flex: none; display: grid; gap: .25rem }
small { white-space: normal }
