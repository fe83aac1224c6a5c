.top-bar {
  display: flex;
  flex-wrap: wrap;
  align-items: center;
  gap: 0 2rem;
  min-height: 3.25rem;
  padding-inline: var(--side);
  border-bottom: 1px solid var(--border);
  background: var(--card);
}

h1 { display: flex; align-items: center; gap: 0.45rem; margin: 0; font-size: 1.2rem }
h1 :global(svg) { color: var(--primary-text) }
.tools { display: flex; align-items: center; gap: 0.15rem; margin-inline-start: auto }

.screens { align-self: stretch; margin: 0; border: 0; box-shadow: none }
.screens :global([role="tab"]) { height: auto; min-height: 2.6rem }

@media (max-width: 760px) {
  .top-bar { column-gap: 0.5rem; padding-top: 0.4rem }
  .screens { order: 1; width: 100% }
}

@media print {
  .screens, .tools { display: none }
}
