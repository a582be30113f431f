# Four on Court
A wheelchair rugby rotation board for the terminal. SPEC.md says what it's for.
