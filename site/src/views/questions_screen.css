.topic {
  display: grid;
  grid-template-columns: minmax(0, 1fr) 22rem;
  align-items: start;
  gap: 2rem 3rem;
}

.questions { display: grid; grid-template-columns: minmax(0, 1fr); gap: 2rem }
.count { margin-inline-start: 0.35em; font-variant-numeric: tabular-nums }
main :global([role=tablist]) { flex-wrap: wrap; row-gap: 0 }
h1 { outline: none }

aside { position: sticky; top: 4.5rem; max-height: calc(100dvh - 5rem); overflow-y: auto }
aside h2 { color: var(--muted-foreground); font: 600 0.9rem var(--font-sans) }
aside ul { display: grid; gap: 0.6rem; margin: 0.6rem 0 0; padding: 0; list-style: none }

.way-back {
  position: sticky;
  bottom: 1rem;
  width: fit-content;
  padding: 0.7rem 1.1rem;
  border: 1px solid var(--border);
  border-radius: 1.5rem;
  background: var(--popover);
  box-shadow: 0 6px 24px #0003;
}

.way-back a { display: flex; align-items: center; gap: 0.4rem; font-weight: 600; overflow-wrap: anywhere }

@media (max-width: 58rem) {
  .topic { grid-template-columns: minmax(0, 1fr) }
  aside { position: static; max-height: none }

  /* On a phone the steps are along the bottom. */
  .way-back { bottom: 4.25rem; padding: 0.5rem 0.9rem; font-size: 0.9rem }
}
