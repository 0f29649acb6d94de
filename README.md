# Jury pool

A TCP server from which clerks draw jury panels. SPEC.md says what it's for.
