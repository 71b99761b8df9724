# Lash It Rigid

A game of lashing bamboo poles to a floppy scaffold, served over TCP. SPEC.md describes it.
