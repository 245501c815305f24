# unplot

Recovers wave heights from plots that were printed in characters. SPEC.md says what it's for.
