.notice {
  display: flex;
  flex-wrap: wrap;
  align-items: center;
  gap: 0.4rem 0.6rem;
  padding: 0.4rem 0.5rem 0.4rem 0.9rem;
  border-radius: var(--radius);
  background: var(--tint-1);
  color: var(--ink-1);
}

p { flex: 1 1 15rem; margin: 0 }
button { background: var(--card); color: var(--foreground) }
