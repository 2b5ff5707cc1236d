# Consistent pseudonyms for exhibits

An HTTP service that prepares inquiry documents for release. SPEC.md describes it.
