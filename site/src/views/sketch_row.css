.line { position: relative; display: grid; grid-template-columns: minmax(0, 1fr); gap: 0.9rem; padding: 1rem }
.remove { position: absolute; top: 0.1rem; right: 0.1rem }
label { grid-template-columns: minmax(0, 1fr) }
input, select { width: 100%; min-width: 0; scroll-margin-block: 6rem }
small { overflow-wrap: anywhere }
