# Notes

## Open questions about the spec
- **Is the integral gain in the bound its real value or the integer that the drive stores?** We take the stored integer (the gain times 2^fraction_bits), since that's what a fixed-point integrator multiplies by, and it's never the smaller of the two. Firmware that shifts each product down before adding it has more room than the registry allows.
- **May a gain be negative?** The spec doesn't forbid it, and the sign depends on the firmware's convention, so it's accepted. The error can have either sign too, so the bound is on the magnitude, and a product of exactly -2^31 is rejected.
- **May the largest error or the step count be 0?** We say no. Either would let any gain pass, and firmware could read 0 steps as "never clamp".
- **Does the proportional term share the accumulator?** The spec bounds only the integrator, so the proportional gain only has to be representable.

## Rules that must always hold
1. No drive is given a gain set whose integrator could overflow a signed 32-bit accumulator at the declared error and step count.
2. The gains that a drive gets are exactly those that the engineer wrote. Nothing is rounded, clamped or wrapped to fit the format.
3. A safe set is never rejected, and a rejection gives the exact worst-case value, however large it is.
4. A published version never changes or disappears.
5. A drive gets the newest set for its own model, and never another model's.
6. A revoked drive gets nothing.
7. Only engineers publish sets, and register or revoke drives.
