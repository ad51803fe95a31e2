# crew_rest

A Stet package that protects crew rest from dispatchers' calls. SPEC.md describes it.
