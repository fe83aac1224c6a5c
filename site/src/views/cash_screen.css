.cash-columns { display: grid; grid-template-columns: minmax(0, 1fr); align-items: start; gap: 1.1rem }

@media (min-width: 921px) {
  .cash-columns { grid-template: auto 1fr / minmax(0, 5fr) minmax(0, 7fr) }
  .tall { grid-area: 1 / 2 / span 2 }
}
