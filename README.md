# typesets
Descriptions of data shapes, treated as sets of values. SPEC.md says what the package is for.
