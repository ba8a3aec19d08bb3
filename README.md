# acceptance

A package of acceptance checks for new servers. SPEC.md says what it has to do.
