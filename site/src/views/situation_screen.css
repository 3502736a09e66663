.playthrough {
  display: grid;
  grid-template-columns: minmax(0, 5fr) minmax(0, 7fr);
  grid-template-rows: auto auto 1fr;
  align-content: start;
  align-items: start;
  gap: 1.25rem 2.5rem;
  width: 100%;
  max-width: 75rem;
  margin-inline: auto;
  padding: 1.5rem 2rem 3rem;
}

.onward { grid-column: 1 / -1 }
.scene, .findings { display: grid; grid-template-columns: minmax(0, 1fr); gap: 1rem }
.findings { grid-row: span 2 }
h1 { font-size: 1.9rem; overflow-wrap: anywhere }
.story { font: 1.2rem / 1.45 var(--font-heading); white-space: pre-line; overflow-wrap: anywhere }

@media (max-width: 58rem) {
  .playthrough { grid-template-columns: minmax(0, 1fr); padding-inline: 1rem }
  .findings { grid-row: auto }
}
