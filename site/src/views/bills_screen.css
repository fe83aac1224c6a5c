.desk {
  display: grid;
  grid-template-columns: minmax(0, 29rem) minmax(0, 1fr);
  gap: 1.25rem 2rem;
  min-height: 28rem;
  outline: none;
}

.finished { display: grid; place-content: center; justify-items: center; gap: 0.6rem; text-align: center }
.finished > :global(svg) { color: var(--primary-text); font-size: 2.4rem }
.finished h3 { margin: 0; font-size: 1.5rem }
.finished p { max-width: 24rem; margin: 0 }

@media (max-width: 920px) {
  .desk { grid-template-columns: minmax(0, 1fr) }
}
