p { margin: 0 }
.tick { display: grid; grid-template-columns: auto 1fr auto; align-items: center; gap: 0.6rem; overflow-wrap: anywhere }
details .tick { margin-top: 0.6rem }
