@import "stet/look";

@palette { color: #2f4fb3; gray: warm }

:root {
  --font-heading: "Iowan Old Style", "Palatino Linotype", Palatino, Georgia, serif;
  --radius: 10px;
  font-variant-numeric: tabular-nums;
}

/* A title or a figure, with a smaller line under it. */
.two-lines { display: inline-grid; line-height: 1.3 }
.two-lines b { font-weight: 600 }
.two-lines small { color: var(--muted-foreground) }
.two-lines.danger small { color: inherit }
