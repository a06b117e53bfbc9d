# Before the Puddles Dry

A terminal game about frogs that spread their foam nests around a marsh. SPEC.md has the brief.
