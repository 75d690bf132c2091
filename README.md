# gmm

A Stet package that explains points as overlapping bell-shaped groups. SPEC.md describes it.
