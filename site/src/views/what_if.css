.what-if {
  display: grid;
  gap: 0.75rem;
  margin-top: 0.5rem;
  padding: 1rem;
  border: 1px dashed var(--input);
  border-radius: 16px;
}

h2 { display: flex; align-items: center; gap: 0.5rem; font-size: 1.15rem }
.fields { display: grid; grid-template-columns: repeat(2, minmax(0, 1fr)); align-items: end; gap: 0.75rem }
label { font-size: 0.9rem; overflow-wrap: anywhere }
input, select { width: 100%; min-width: 0 }
