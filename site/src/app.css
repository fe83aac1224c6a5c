.app { --side: max(0.75rem, min(2.5vw, 2rem), (100% - 78rem) / 2) }

main, .screen { display: grid; grid-template-columns: minmax(0, 1fr); gap: 1.1rem }
main { padding: 1.1rem var(--side) 5rem }
.screen { margin: 0; padding: 0 }
