.ask {
  display: grid;
  grid-template-columns: repeat(auto-fit, minmax(min(20rem, 100%), 1fr));
  gap: 1rem 2rem;
  padding-block: 1.1rem;
  border-top: 1px solid var(--border);
}

.facts { display: grid; align-content: start; gap: 0.7rem }
h3 { margin: 0; font-size: 1.2rem; overflow-wrap: anywhere }
.badge { justify-self: start }
dl { display: grid; grid-template-columns: auto 1fr; align-items: baseline; gap: 0.25rem 1.2rem; margin: 0 }
dt { color: var(--muted-foreground) }
dd { margin: 0 }

.note { padding: 0.5rem; border: 1px solid var(--border); border-radius: var(--radius); background: var(--muted) }

blockquote {
  margin: 0;
  padding: 0.5rem 0.6rem 0.8rem;
  border: 0;
  color: var(--foreground);
  font-family: var(--font-heading);
  font-size: 1.02rem;
  white-space: pre-line;
  overflow-wrap: anywhere;
}
