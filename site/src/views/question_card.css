.question {
  position: relative;
  display: grid;
  gap: 0.6rem;
  min-width: 0;
  padding: 0;
  border: 0;
  border-radius: 4px;
  outline: none;
  scroll-margin-block: 7rem;
}

.asked-for { outline: 2px dashed var(--ring); outline-offset: 10px }

legend {
  float: left;
  margin: 0;
  padding: 0 3.5rem 0 0;
  font: 700 1.25rem / 1.25 var(--font-heading);
}

.clear { position: absolute; top: 0.15rem; right: 0; font-size: 0.875rem }
.options { display: grid; gap: 0.4rem }

.option {
  display: grid;
  grid-template-columns: 1.125rem minmax(0, 1fr);
  overflow-wrap: anywhere;
  align-items: center;
  gap: 0.1rem 0.7rem;
  padding: 0.65rem 0.9rem;
  border: 1px solid var(--border);
  border-radius: var(--radius);
  background: var(--card);
}

.option > :not(input) { grid-column: 2 }
label.option, .person { cursor: pointer }
label.option:hover { border-color: var(--input) }
.option:has(:checked) { border-color: var(--ring); background: var(--selected) }

.sentence { color: var(--muted-foreground); font-size: 0.92rem; font-weight: 400 }
.option:has(:checked) .sentence { color: var(--foreground) }

.naming .row { --gap: 0.2rem 1.1rem; margin-top: 0.3rem }

.trouble {
  display: flex;
  flex-wrap: wrap;
  gap: 0.1rem 1rem;
  padding: 0.55rem 0.9rem;
  border-radius: var(--radius);
  background: var(--destructive-soft);
  font-size: 0.9rem;
  overflow-wrap: anywhere;
}
