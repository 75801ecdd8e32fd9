# Is the Slope Accelerating

A landslide monitor for the terminal. SPEC.md says what it's for.
