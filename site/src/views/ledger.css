small { display: block; overflow-wrap: anywhere }

/* The columns are narrow, so a name wraps where the table would cut it off. */
:global(.ledger thead th) { white-space: normal; overflow-wrap: anywhere }
