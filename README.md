# The Scallop Grounds

A shared fishery game, served over HTTP. SPEC.md says what it's for.
