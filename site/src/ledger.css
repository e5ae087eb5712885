.list { max-height: 26rem; overflow-y: auto; overflow-wrap: anywhere }
.symmetries { display: flex; gap: .15rem; margin-top: .25rem }
.patterns { --swatch: 4rem }
li > button { flex: none; width: auto }
