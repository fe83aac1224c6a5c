.customer { margin-top: 0.7rem; padding: 0.1rem 0.4rem 0.1rem 0.85rem; border: 1px solid var(--border); border-radius: var(--radius) }
.customer header { display: flex; flex-wrap: wrap; align-items: center; gap: 0.2rem 0.6rem; padding-block: 0.45rem }
h3 { margin: 0; font-size: 1.05rem; overflow-wrap: anywhere }
.add { margin-inline-start: auto }
