.form-dialog { width: min(36rem, 100vw - 1.5rem); max-width: none }
form { display: grid; gap: 0.9rem }
h2 { margin: 0; font-size: 1.35rem }
.field-row { display: grid; grid-template-columns: repeat(auto-fit, minmax(9rem, 1fr)); gap: 0.8rem }
.field { display: grid; align-content: start; gap: 0.25rem; min-width: 0 }
.field input { width: 100% }
.field small { color: var(--muted-foreground); line-height: 1.3 }
.reach { display: flex; flex-wrap: wrap; gap: 0.3rem 1.5rem; margin: 0 }
.reach label { margin: 0 }
.reach small { flex-basis: 100%; color: var(--muted-foreground); line-height: 1.3 }
