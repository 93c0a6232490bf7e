# browse

A three-column folder browser for the terminal. SPEC.md says what it has to do.
