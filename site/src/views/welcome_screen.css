.hero {
  display: grid;
  grid-template-columns: repeat(auto-fit, minmax(min(24rem, 100%), 1fr));
  align-items: center;
  gap: 2rem 3.5rem;
}

.pitch { display: grid; gap: 1.25rem }
.pitch h1 { font-size: clamp(2.3rem, 5vw, 3.7rem); line-height: 1.03 }
.pitch p { font-size: 1.15rem }
.pitch .row > * { min-height: 2.9rem; padding-inline: 1.2rem }

.teaser { display: grid; gap: 0.7rem; margin: 0; padding: 1rem; box-shadow: 0 16px 40px #0001 }
figcaption { color: var(--foreground); font: 1.12rem / 1.35 var(--font-heading) }
.offer { display: grid; gap: 0.4rem; padding-left: 0.8rem; border-left: 3px solid var(--border) }
q { color: var(--muted-foreground); font-size: 0.875rem }

.promises {
  display: grid;
  grid-template-columns: repeat(auto-fit, minmax(15rem, 1fr));
  gap: 1rem 2.5rem;
  margin-top: 1.5rem;
  padding: 1.25rem 0 0;
  border-top: 1px solid var(--border);
  color: var(--muted-foreground);
  list-style: none;
}

.promises li { margin: 0 }
.promises h2 { color: var(--foreground); font-size: 1.15rem }
