p { margin: 0 }
.tick { display: grid; grid-template-columns: auto 1fr auto; align-items: center; gap: 0.6rem; overflow-wrap: anywhere }
details .tick { margin-top: 0.6rem }

.question { display: grid; gap: 0.6rem; padding: 0.8rem; border-radius: var(--radius); background: var(--warning-soft) }
.question button { justify-self: start; background: var(--card) }
.excess { font-weight: 600 }
