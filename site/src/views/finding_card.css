.finding { display: grid; grid-template-columns: minmax(0, 1fr); gap: 0.9rem; outline: none }
.is-gap { border-color: var(--warning-mark) }
.is-contradiction { border-color: var(--destructive) }

header { --gap: 0.3rem 0.75rem; align-items: baseline }
header h2 { flex: none; max-width: 100%; margin: 0; overflow-wrap: anywhere }
.bill { color: var(--muted-foreground); font-size: 1.2rem; font-variant-numeric: tabular-nums }

.quote {
  display: grid;
  justify-items: start;
  padding-left: 0.8rem;
  border-left: 3px solid var(--border);
  color: var(--muted-foreground);
  font-size: 0.9rem;
  overflow-wrap: anywhere;
}

q { color: var(--foreground); font: 1.02rem / 1.4 var(--font-heading) }

.cause { color: var(--muted-foreground); font-size: 0.9rem }
.luck { font-weight: 600 }

.offers { display: grid; grid-template-columns: repeat(auto-fit, minmax(min(15rem, 100%), 1fr)); gap: 0.75rem }

.offer {
  display: grid;
  grid-row: span 3;
  grid-template-rows: subgrid;
  align-items: start;
  padding: 1rem;
  border-radius: var(--radius);
  background: var(--muted);
}

.offer button { border: 1px solid var(--ring); background: var(--card); color: var(--primary-text); font-weight: 600 }
.offer button:hover { background: var(--selected) }
.offer .quote { padding: 0; border: 0 }

.needed {
  display: grid;
  justify-items: start;
  padding: 0.7rem 0.9rem;
  border-radius: var(--radius);
  background: var(--warning-soft);
}

.set-aside { display: grid; gap: 0.5rem; padding-top: 0.8rem; border-top: 1px dashed var(--border) }
.set-aside p { color: var(--muted-foreground); font-size: 0.9rem }
.set-aside q { color: var(--muted-foreground); text-decoration: line-through }
