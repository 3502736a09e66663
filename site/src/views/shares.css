.shares { display: grid; gap: 0.5rem }

.bar { display: flex; gap: 2px; height: 0.8rem; overflow: hidden; border-radius: 1rem }
.bar span { flex-basis: 0; background: var(--seat) }

ul { display: flex; flex-wrap: wrap; gap: 0.15rem 1.1rem; margin: 0; padding: 0; list-style: none }
li { margin: 0; font-size: 0.92rem; font-variant-numeric: tabular-nums; overflow-wrap: anywhere }

li:not(.sum)::before {
  content: "";
  display: inline-block;
  width: 0.6em;
  height: 0.6em;
  margin-right: 0.4em;
  border-radius: 50%;
  background: var(--seat);
}

.sum { margin-left: auto; color: var(--muted-foreground) }
.sum b { font-weight: 400 }

.doer { display: flex; align-items: center; gap: 0.5rem; font-weight: 600; overflow-wrap: anywhere }
.doer :global(svg) { color: var(--seat, var(--muted-foreground)) }
