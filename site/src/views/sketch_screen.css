form { max-width: none }
textarea { min-height: 5.5rem }
.rows { display: grid; grid-template-columns: minmax(0, 1fr); gap: 0.75rem; margin-top: 0.5rem }
.rows, fieldset { outline: none; scroll-margin-block: 6rem }
