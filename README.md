# Offered and Requested Service

A TCP broker for the tools on an engine test bench. SPEC.md says what it's for.
