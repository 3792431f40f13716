# Projected extent tile service

An HTTP service that stores regions of the globe. SPEC.md says what it's for.
