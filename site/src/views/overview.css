.overview {
  display: flex;
  flex-wrap: wrap;
  align-items: center;
  justify-content: space-between;
  gap: 0.7rem 2.5rem;
}

.headline { display: flex; flex: 1 1 24rem; align-items: center; gap: 0.9rem }
.headline[data-tone="success"] { --tone: var(--success); --tint: var(--success-soft) }
.headline[data-tone="warning"] { --tone: var(--warning); --tint: var(--warning-soft) }
.headline[data-tone="danger"] { --tone: var(--destructive); --tint: var(--destructive-soft) }
h2 { font-size: 1.55rem; line-height: 1.2; margin: 0 0 0.15rem }
p { margin: 0 }
p:not(.caveat) { color: var(--muted-foreground) }

.emblem {
  display: grid;
  flex: none;
  place-items: center;
  width: 3rem;
  height: 3rem;
  border: 1px solid color-mix(in oklab, var(--tone) 30%, transparent);
  border-radius: 50%;
  background: var(--tint);
  color: var(--tone);
  font-size: 1.4rem;
}

.figures { display: flex; flex-wrap: wrap; gap: 0.6rem 2rem; margin: 0 }
dt { color: var(--muted-foreground); font-size: 0.8rem; font-weight: 400 }
dd { margin: 0; font-size: 1.2rem; font-weight: 600; white-space: nowrap }

.cash { display: inline-flex; align-items: center; gap: 0.35rem; font: inherit }
.cash :global(svg) { color: var(--primary-text); font-size: 0.8rem }
.cash:hover { color: var(--primary-text) }

.plan-ahead { display: flex; flex: 1 0 100%; flex-wrap: wrap; align-items: center; gap: 0.3rem 0.6rem; font-size: 0.9rem }
.plan-ahead select { width: auto; min-height: 1.9rem; padding-block: 0 }

@media (max-width: 640px) {
  h2 { font-size: 1.25rem }
  .figures { width: 100% }
  .figures > div { flex: 1 1 40% }
  dd { font-size: 1.05rem }
}
