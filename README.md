# Interval electricity meter

A TCP server that plays an electricity meter. SPEC.md says what it's for, and NOTES.md has its rules.
