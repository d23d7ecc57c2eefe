# Setback Line Watch
A TCP server that projects each transect's shoreline, and warns property officers when it may reach
a parcel's setback line. SPEC.md describes it.
