.cash-columns { display: grid; grid-template-columns: minmax(0, 5fr) minmax(0, 7fr); align-items: start; gap: 1.1rem }
.cash-side { display: grid; gap: 1.1rem }

@media (max-width: 920px) {
  .cash-columns { grid-template-columns: minmax(0, 1fr) }
}
