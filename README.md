# quarantine

A heap that holds freed blocks in quarantine until a sweep finds no references to them. SPEC.md describes it.
