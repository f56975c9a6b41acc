# Sip and Puff Bindings

`sippuff` compiles taps, holds and combinations on a few accessible switches into a timed state
table. SPEC.md describes it.
