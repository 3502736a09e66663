.topic {
  display: grid;
  grid-template-columns: minmax(0, 1fr) 21rem;
  align-items: start;
  gap: 2rem 3rem;
}

.questions { display: grid; grid-template-columns: minmax(0, 1fr); gap: 2rem }
.count { margin-inline-start: 0.35em; font-variant-numeric: tabular-nums }
h1 { outline: none }

@media (max-width: 58rem) {
  .topic { grid-template-columns: minmax(0, 1fr) }
}
