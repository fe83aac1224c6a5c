.app { --side: max(0.75rem, min(2.5vw, 2rem), (100% - 78rem) / 2) }

.top-bar {
  display: flex;
  flex-wrap: wrap;
  align-items: center;
  gap: 0 2rem;
  min-height: 3.25rem;
  padding-inline: var(--side);
  border-bottom: 1px solid var(--border);
  background: var(--card);
}

h1 { display: flex; align-items: center; gap: 0.45rem; margin: 0; font-size: 1.2rem }
h1 :global(svg) { color: var(--primary-text) }
.tools { display: flex; align-items: center; gap: 0.15rem; margin-inline-start: auto }

.screens { align-self: stretch; margin: 0; border: 0; box-shadow: none }
.screens :global([role="tab"]) { height: auto; min-height: 2.6rem }

main, .screen { display: grid; grid-template-columns: minmax(0, 1fr); gap: 1.1rem }
main { padding: 1.1rem var(--side) 5rem }
.screen { margin: 0; padding: 0 }

@media (max-width: 760px) {
  .top-bar { column-gap: 0.5rem; padding-top: 0.4rem }
  .screens { order: 1; width: 100% }
}

@media print {
  .screens, .tools { display: none }
}
