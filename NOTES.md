# Notes

## Open questions about the spec
None.

## Rules that must always hold
1. No drive is given a gain set whose integrator could overflow a signed 32-bit accumulator at the declared error and step count.
2. The gains that a drive gets are exactly those that the engineer wrote. Nothing is rounded, clamped or wrapped to fit the format.
3. A safe set is never rejected, and a rejection gives the exact worst-case value, however large it is.
4. A published version never changes or disappears. Only its stage moves on, and its release and its withdrawal are each recorded once.
5. A drive gets the version that it's due, and no other. That's the highest of its own model's versions that all of these allow, or none if they allow none:
   - A version that hasn't been released only goes to a bench drive.
   - Once a withdrawal has been answered, no fetch that starts later gets that version.
   - A held drive only gets the version that it's held at, and its hold affects no other drive. A fetch that overlaps the moving or lifting of its hold may go by the hold before or after that change.
6. A revoked drive gets nothing. Revoking a unit cuts off every key that it had, and no other unit's.
7. Only engineers publish, release or withdraw sets, and register, bench, hold or revoke drives.
8. Whoever runs the server can shut out any account, even an admin's.
9. A drive's `key_made_by` is whoever made the key that works for it now.
10. Registering never puts a unit in service a second time.
11. An upload that asks for a trial, in its body or its address, is never released at once.
12. A trial is never released unless a bench drive has been sent it.
13. A drive's `fetched_version` is the last set that it was sent. Here and in rule 12, a fetch counts as sent once it's recorded, even if its reply is lost, or is a 503 that says it may have been done.
14. The reply to a hold, a bench move or a revocation never leaves out a fetch or a key that came before the change.
15. Fetches don't fail each other, or an engineer's request. However fast a drive polls, it can be held, benched and revoked.

## Other rules
- Every engineer may publish for every model, and manage every drive. An admin is an engineer too.
- An admin can disable other engineers and earlier admins, but not themselves or a later admin. Admins who have the same `role` can't disable each other, so that takes a new one.
- An admin chooses an engineer's first password, so the engineer should change it. There's no reset: disable the account, and add another.
- A model's name has 1 to 100 ASCII letters, digits, dots, dashes and underscores, and starts with a letter or digit. Two names can't differ only by case, and a path has to spell one exactly.
- Each model's versions count up from 1. A gap that another program left before the database refused them stays, and counting goes on from the greatest version.
- An upload whose `trial` is null gets 400, so that a script's missing value doesn't release a set to every drive.
- Releasing a version that's already released gets 200, even if a higher one is released too, or no bench drive was ever sent it.
- A withdrawal's reason is stored as it was typed. It can't have U+0000, which Postgres can't store.
- The bound is on the integer that the drive stores, so firmware that shifts each product down before adding it has more room than the registry allows.
- A gain may be negative, and is bounded by its magnitude. So a product of exactly -2^31 is rejected.
- `kp` only has to be representable. Its product with the error isn't bounded.
- When `ki` isn't representable, the worst case is worked out from the gain as written, so it may be a fraction, and `integrator_overflow` isn't listed.
- Gains and worst cases are sent as strings, and raw integers as JSON numbers. A client has to read those as 64-bit integers if a word has over 53 bits.
- A drive's id comes from a sequence, which skips any id that an imported drive has.
- Registering drops spaces, tabs, CRs and LFs from both ends of a serial. The rest is stored and shown as it was typed. It has to have 1 to 100 characters, and can't be blank or have a control character (U+0000 to U+001F, or U+007F).
- An imported drive whose serial has over 200 characters can't be given a key, and the reply is 400 `bad_label`.
- Registering a unit that's in service gets 409 `serial_taken`. A revoked unit can be registered again, as a new drive with a new key.
- Twins are drives in service that are the same unit, as an earlier release or another program may have stored. Each has its own serial, key, `bench`, hold and last fetch. Revoking one revokes them all in one step, and replies with the one that was named.
- Revoking a drive that's already revoked changes nothing. So a twin isn't cut off if its unit was revoked while serials were compared exactly, since the unit may have been registered again on purpose. To cut it off, revoke a twin that's still in service.
- A revoked drive keeps the `bench` that it had, and its unit's new drive starts off the bench, with no hold and no fetch.
- A hold whose `version` is missing or isn't an integer or null gets 400 before the drive is looked up. Whether the model has that version is checked last, after the 404 and the 409.
- A drive that isn't held and is due nothing gets 404 "this drive's model has no gain set that it may be sent", whether its model has no sets, or only trials and withdrawn ones.
- `HEAD /gains` sends no set, so it isn't recorded as a fetch, and doesn't make a trial tried.
