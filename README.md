# Level the Old Hotel

A TCP server for a cooperative game of secret jack strokes. SPEC.md describes it.
