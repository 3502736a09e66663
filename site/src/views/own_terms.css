.own-terms { display: grid; grid-template-columns: minmax(0, 1fr); gap: 0.6rem }
h2 { font-size: 1.25rem }
ul { outline: none }
form { max-width: none; gap: 0.6rem }
.words { white-space: pre-wrap; overflow-wrap: anywhere }
