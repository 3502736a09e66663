main { max-width: 56rem }

/* A long status wraps, so that the buttons stay together beside it. */
.controls p { flex: 1 1 20rem }

.paper {
  display: grid;
  grid-template-columns: minmax(0, 1fr);
  gap: 0.6rem;
  padding: clamp(1.25rem, 7vw, 4.5rem);
  border: 1px solid var(--border);
  border-radius: 4px;
  background: var(--card);
  box-shadow: 0 10px 30px #0001;
  font: 1.08rem / 1.5 var(--font-heading);
  overflow-wrap: anywhere;
}

.stamp {
  justify-self: end;
  padding: 0.2em 0.7em;
  border: 2px solid;
  border-radius: 4px;
  color: var(--destructive);
  font: 700 0.8rem var(--font-sans);
  letter-spacing: 0.08em;
  text-transform: uppercase;
  rotate: 3deg;
}

.opening { font-size: 1.2rem }

h2 { margin-top: 1.3rem; padding-bottom: 0.25rem; border-bottom: 1px solid var(--border); break-after: avoid }
h3 { font: 700 1.1rem var(--font-heading) }
ul, ol { margin: 0 }
.owners, .clauses { padding: 0; list-style: none }
.owners li { margin: 0 }

.clauses li { display: grid; grid-template-columns: 2.2rem minmax(0, 1fr); margin: 0 0 0.45rem; break-inside: avoid }
.clauses span { white-space: pre-wrap }
.unsettled { color: var(--destructive) }

.signing, .example { break-inside: avoid }
.signatures { display: grid; grid-template-columns: repeat(auto-fill, minmax(min(15rem, 100%), 1fr)); column-gap: 2.5rem }

.signatures p {
  display: flex;
  justify-content: space-between;
  margin-top: 3.75rem;
  padding: 0.2rem 2.5rem 0 0;
  border-top: 1px solid;
}

.appendix { margin-top: 2.5rem }
.example { display: grid; gap: 0.2rem; margin-top: 0.7rem; font-size: 1rem }
.example p { font-style: italic; white-space: pre-line }
.example small { color: var(--muted-foreground); white-space: nowrap }

@media print {
  .controls { display: none }
  .paper { display: block; padding: 0; border: 0; box-shadow: none; font-size: 11pt }
  .paper > * { margin-bottom: 0.5rem }
  .appendix { break-before: page }
}
