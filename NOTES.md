# Notes

## Open questions
SPEC.md is a brief, so these were decided here. The owner may want other answers.

- **Which archive?** It names none. The program reads an Argo Global Data Assembly Centre, or any mirror of one: the profile index, and a NetCDF file for each profile. Argo's delayed-mode (D) files are the reviewed editions, and its real-time (R) files the preliminary ones.
- **What is near, deep or oversized?** It gives no numbers. The defaults are 100 km and 10 days, 1,000 dbar and below, and a gap of more than 100 dbar. Each is an option.
- **Is depth in metres?** Probes measure pressure, so profiles are compared at matching pressures, in decibars. A decibar is about a metre.
- **What is typical?** The median, of probe minus ship: first over a pairing's levels, and then over a probe's pairings.

## Rules that must always hold
1. A reviewed profile always replaces its preliminary edition, and the two never both count.
2. No value is interpolated across an oversized gap, or beyond the measured depths.
3. A search finds each qualifying profile once, even across the date line.
4. A flagged reading never affects an offset.
5. A probe's offset comes only from deep water, at depths where both it and the ship have a value.
6. Every profile that the search finds is either paired with one station or rejected with a reason.
7. If something couldn't be fetched or read, the report never passes for complete.
