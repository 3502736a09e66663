.neighbors {
  display: grid;
  grid-template-columns: repeat(auto-fit, minmax(13rem, 1fr));
  gap: 1rem;
  padding: 0;
  outline: none;
  list-style: none;
}

.card { position: relative; align-content: start; border-top: 4px solid var(--seat) }
.remove { position: absolute; top: 0.4rem; right: 0.4rem }

.car-details { --gap: 1rem 2rem; align-items: end }
.car-details label { flex: 0 1 20rem }
.total { display: grid; color: var(--muted-foreground) }
.total strong { color: var(--foreground); font-size: 1.4rem }
