# Notes

## Open questions about the spec
- **Is the integral gain in the bound its real value or the integer that the drive stores?** We take the stored integer (the gain times 2^fraction_bits), since that's what a fixed-point integrator multiplies by, and it's never the smaller of the two. Firmware that shifts each product down before adding it has more room than the registry allows.
- **May a gain be negative?** The spec doesn't forbid it, and the sign depends on the firmware's convention, so it's accepted. The error can have either sign too, so the bound is on the magnitude, and a product of exactly -2^31 is rejected.
- **May the largest error or the step count be 0?** We say no. Either would let any gain pass, and firmware could read 0 steps as "never clamp".
- **Does the proportional term share the accumulator?** The spec bounds only the integrator, so the proportional gain only has to be representable. With 16 fraction bits, `kp` = 1000 and an error of 2048 are accepted, though that product needs 38 bits.
- **Should the keys that an engineer made end when they're disabled?** We say no, since that would cut off drives in service. But someone who kept a key goes on getting its model's new sets, and no route says which keys they made. `st_key.maker` does.
- **Are `SN 1`, `sn 1` and `SN 1` with a space or a newline after it the same unit?** We compare serial numbers exactly, and within one model. So a unit can be registered twice, and revoking one entry leaves the other's key working. The alternative is to trim them and ignore case.
- **Should raw integers be sent as strings?** They're JSON numbers, which some readers round past 2^53: jq 1.6 reads a `kp_raw` of 9007199254740993 as 9007199254740992. An accepted `ki_raw` is never that large.
- **Must the database hold out against another writer who means harm?** We take it that other writers are trusted. README.md says what they could do. The alternative is hand-written triggers in place of server/db_rules.

## Rules that must always hold
1. No drive is given a gain set whose integrator could overflow a signed 32-bit accumulator at the declared error and step count.
2. The gains that a drive gets are exactly those that the engineer wrote. Nothing is rounded, clamped or wrapped to fit the format.
3. A safe set is never rejected, and a rejection gives the exact worst-case value, however large it is.
4. A published version never changes or disappears.
5. A drive gets the newest set for its own model, and never another model's.
6. A revoked drive gets nothing.
7. Only engineers publish sets, and register or revoke drives.
8. Whoever runs the server can shut out any account, even an admin's.

## Other rules
- Every engineer may publish for every model, and manage every drive. An admin is an engineer too.
- An admin can disable other engineers and earlier admins, but not themselves or a later admin. Admins who have the same `role` can't disable each other, so that takes a new one.
- An admin chooses an engineer's first password, so the engineer should change it. There's no reset: disable the account, and add another.
- Disabling an engineer leaves the sets that they published and the keys that they made.
- A model's name has 1 to 100 ASCII letters, digits, dots, dashes and underscores, and starts with a letter or digit. Two names can't differ only by case, and a path has to spell one exactly. A model is never renamed or removed.
- Each model's versions count up from 1 with no gaps. A gap that another program left before the database refused them stays, and counting goes on from the greatest version. To go back to older gains, publish them again as a new version.
- The version number says which set is newer. For uploads at the same moment, `published_at` can be slightly out of order.
- A gain is written with up to 200 digits, and any exponent from -999 to 999.
- When `ki` isn't representable, the worst case is worked out from the gain as written, so it may be a fraction, and `integrator_overflow` isn't listed.
- Gains and worst cases are sent as strings, and raw integers as JSON numbers. A client has to read those as 64-bit integers if a word has over 53 bits.
- A drive's id comes from a sequence, which skips any id that an imported drive has.
- A drive is never deleted, and keeps its id and its model. To retire or move one, revoke it.
- A serial number has 1 to 100 characters, and is unique among its model's drives that aren't revoked. A revoked unit can be registered again, as a new drive with a new key.
