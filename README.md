# Burst Envelope Shell

Finds the smallest token bucket that passes an arrival trace. SPEC.md describes it.
