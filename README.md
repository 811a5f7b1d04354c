# nevertwice

A pair of link endpoints that replace byte runs already carried with short references. SPEC.md has the brief, and NOTES.md the rules.
