.sentences { width: min(42rem, 100% - 2rem); max-width: none }
h2, label { overflow-wrap: anywhere }
