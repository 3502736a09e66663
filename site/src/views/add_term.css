.sentences { width: min(42rem, 100% - 2rem); max-width: none }
label { overflow-wrap: anywhere }
