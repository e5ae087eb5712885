.list { max-height: 26rem; overflow-y: auto; overflow-wrap: anywhere }
.patterns { --swatch: 4rem }
li > button { flex: none; width: auto }
.patterns small { white-space: normal }
