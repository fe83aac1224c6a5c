@import "stet/look";

@palette { color: #2f4fb3; gray: warm }

:root {
  --font-heading: "Iowan Old Style", "Palatino Linotype", Palatino, Georgia, serif;
  --radius: 10px;
  font-variant-numeric: tabular-nums;
}

/* A title or a figure, with a smaller line under it. */
.two-lines { display: inline-grid; gap: 0; line-height: 1.3 }
.two-lines small { font-weight: 400 }
.two-lines b { font-weight: 600 }
.two-lines small:not([class]) { color: var(--muted-foreground) }
.two-lines.danger small:not([class]) { color: inherit }

html, body { background: light-dark(#f7f5f0, var(--sidebar)) }
h1, h2, h3 { font-family: var(--font-heading) }

/* A white sheet, whose header has a heading and then its buttons. */
.panel {
  min-width: 0;
  padding: 1.1rem 1.25rem;
  border: 1px solid var(--border);
  border-radius: 14px;
  background: var(--card);
}

.panel > header {
  display: flex;
  flex-wrap: wrap;
  align-items: center;
  gap: 0.5rem;
  margin-bottom: 0.8rem;
}

.panel > header > :first-child { flex: 1 1 14rem }
.panel h2 { margin: 0; font-size: 1.25rem }
.panel hgroup p { margin: 0; color: var(--muted-foreground); font-size: 0.9rem }

@media (max-width: 640px) {
  .panel { padding: 0.9rem }
}

.form-heading { margin: 0; padding-top: 0.7rem; border-top: 1px solid var(--border); font-size: 1rem }
.select-field { align-content: start; gap: 0.25rem }

/* A list whose rows have a title, a figure and buttons. */
.entries { margin: 0; padding: 0; list-style: none }

.entries:empty { display: none }
.panel > header:has(+ .entries:empty) { margin-bottom: 0 }

.entries > li {
  display: flex;
  align-items: center;
  gap: 0.75rem;
  margin: 0;
  padding-block: 0.5rem;
  border-top: 1px solid var(--border);
}

.entries > li > .two-lines { overflow-wrap: anywhere }
.entries .figure { flex: none; margin-inline-start: auto; text-align: end }
.row-buttons { display: flex; flex: none }

/* The table's rows take the color of the panel that they're on. */
.bills tr:not(:hover, :has([aria-current])) { --row-background: var(--card) }

/* On a tablet, the table's seven columns fit only if they're packed closer. */
@media (768px < width <= 1040px) {
  .bills :is(th, td):not(:first-child) { padding-inline: 1.1rem 0 }
  .bills th button { line-height: 1.2; text-align: inherit; white-space: normal }
}
