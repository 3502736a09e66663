h2 { overflow-wrap: anywhere }
label { grid-template-columns: minmax(0, 1fr) }
input, select { width: 100%; min-width: 0; scroll-margin-top: 3rem }
