# The Two Screen Cinema

A terminal game about programming a small movie house. SPEC.md describes it.
