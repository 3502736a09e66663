.situation {
  position: relative;
  display: flex;
  flex-direction: column;
  gap: 0.6rem;
  min-width: 0;
  margin: 0;
  padding: 1rem;
}

.situation:hover { box-shadow: 0 4px 16px #0002 }

.is-settled { --tone: var(--success); --tint: var(--success-soft) }
.is-gap { --tone: var(--warning); --tint: var(--warning-soft); border-color: var(--warning-mark) }
.is-contradiction { --tone: var(--destructive); --tint: var(--destructive-soft); border-color: var(--tone) }

h3 { display: flex; align-items: center; gap: 0.65rem; font: 700 1.08rem / 1.2 var(--font-heading) }
h3 a { color: inherit; text-decoration: none; overflow-wrap: anywhere }

/* The title's link covers the whole card. */
h3 a::after { content: ""; position: absolute; inset: 0; z-index: 1 }

.emblem {
  display: grid;
  flex: none;
  place-items: center;
  width: 2.2rem;
  height: 2.2rem;
  border-radius: 50%;
  background: var(--tint);
  color: var(--tone);
}

p { font-size: 0.9rem; overflow-wrap: anywhere }

.lines { margin: auto 0 0; padding: 0; font-size: 0.875rem; list-style: none }

.lines li {
  display: flex;
  align-items: center;
  justify-content: space-between;
  gap: 0.5rem;
  margin: 0;
  padding-block: 0.3rem;
  border-top: 1px solid var(--border);
}

.lines li > :first-child { overflow-wrap: anywhere }
.small-bar { flex: 0 0 5rem }
.doer { max-width: 45%; overflow: hidden; font-weight: 600; text-overflow: ellipsis; white-space: nowrap }
