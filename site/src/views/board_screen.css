.progress { display: flex; gap: 4px }
.progress span { flex: 1; height: 0.6rem; border-radius: 1rem }
.is-settled { background: var(--ring) }
.is-gap { background: #e8b03a }
.is-contradiction { background: var(--destructive-fill) }

.board + h2 { margin-top: 1.5rem }
h2 small { font: 400 0.95rem var(--font-sans) }

.board {
  display: grid;
  grid-template-columns: repeat(auto-fill, minmax(min(19rem, 100%), 1fr));
  gap: 1rem;
  margin: 0;
  padding: 0;
  list-style: none;
}
