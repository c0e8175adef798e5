# dsm

A distributed shared memory for simulated nodes, as a Stet package. SPEC.md describes it.
