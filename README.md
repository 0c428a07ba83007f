# Corners

A pitch board for street promoters, as an HTTP service. SPEC.md has the brief, and NOTES.md has the
rules.
