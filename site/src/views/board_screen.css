.progress { display: flex; gap: 4px }
.progress span { flex: 1; height: 0.6rem; border-radius: 1rem }
.is-settled { background: var(--success-mark) }
.is-gap { background: var(--warning-mark) }
.is-contradiction { background: var(--destructive-fill) }

h2 small { font: 400 0.95rem var(--font-sans) }

.board {
  display: grid;
  grid-template-columns: repeat(auto-fill, minmax(min(19rem, 100%), 1fr));
  gap: 1rem;
  padding: 0;
  list-style: none;
}
