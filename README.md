# gauge
A battery gauge driver for an electric wheelchair. SPEC.md says what it's for.
