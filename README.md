# Tag in the Dark Pool

A duel between blind cave fish, for the terminal. SPEC.md has the brief.
