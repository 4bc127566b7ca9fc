# Reviews

## 2027-01-07, at bff60bf
One bug, in what an engineer is told. No drive was sent an unsafe set or another model's, and no data was lost.

### Bug: the reply to a hold, a bench move or a revocation can leave out the drive's last fetch
**Input.** A model has released versions 1 and 2. Drive H last fetched version 1, and isn't held. Send `GET /gains` with H's key, and within a millisecond send `POST /drives/H/hold` with `{"version": 1}`.

**Right answer.** If the fetch gets version 2, it came before the hold, so the hold's reply has `fetched_version` 2 (NOTES.md, rule 15). If the hold came first, the fetch gets version 1.

**What it did.** In 60 of 1,000 tries the fetch got version 2, and the hold's reply, which arrived after it, had `fetched_version` 1. So the engineer is told that the drive is on the version that it's held at, when it has just been sent another. No order of the two requests gives those replies, and README.md doesn't list this among the overlaps. The list of drives showed 2 afterward, so only the reply is wrong.

Two other routes do the same, when they're sent just after a fetch:
- `POST /drives/:id/bench` with `{"bench": false}`, for a drive that last fetched version 1. In 99 of 500 tries the fetch got trial version 2, and the reply had `fetched_version` 1 and `due_version` 1. The drive seems to have left the bench on a released set.
- `POST /drives/:id/revoke`, during a drive's first fetch. In 102 of 150 tries the fetch got a set, and the reply had `fetched_version` null.

To see it every time, lock the drive's row in psql (`begin; select from drive where id = … for update`), send the fetch, then send the hold, and then commit.

### For the owner to decide
Each of these was seen, and follows from what README.md or NOTES.md says.
1. **A machine that's signed off on a trial can be left with no set.** A bench drive fetches trial 6, and is held at it. Version 7 is released, and the drive leaves the bench. It now gets 404, and releasing 6 gets 409 `superseded` unless 7 is withdrawn. The ticket says that being on the bench makes no difference to a held drive.
2. **A hold that can't be met may never show as behind.** A new drive that's held at a trial gets 404 at every fetch. The hold got 200, and `?behind=true` leaves the drive out, since both of its versions are null. NOTES.md asks whether such a hold should be refused.
3. **A drive that's held at a withdrawn version gets 404,** though the ticket says that it's sent its version. NOTES.md asks about this too.
4. **A fetch that starts just before a hold is lifted can get the newest set.** That happened in 3 of 200 tries. README.md allows it, but rule 17 and the ticket, as they're worded, don't.
5. **Holding a drive doesn't hold its twin.** With `N` held at 1, the key of an imported `n` got version 7. They're one unit, which is revoked as one.
6. **A serial with an invisible character is another unit.** `H` with a no-break space after it, or a byte order mark before it, is registered beside `H`. Revoking `H` left the first of those fetching. A paste can add either.
7. **A replaced key can get one more set.** A fetch that was waiting when its key was replaced got a set that was published during the wait.
8. **A trial counts as tried though nobody read the reply.** A bench drive sent its request and hung up without reading, and the release then got 200.
9. **An older copy that's left running ignores holds.** It sent version 2 to a drive that was held at 1, and only README.md warns of it.

Two smaller things. A drive whose model's sets are all withdrawn is told that the model "has no gain set yet". After 200,000 drives were imported with their own ids, the next registration took 13 seconds.

### What else was tried, and was right
All of it was on the built program and a real Postgres.
- **Input:** gains in about 30 spellings, the bound at 2^31 - 1 and 2^31, the largest worst case, repeated and unknown JSON fields, every kind of JSON value as a hold's `version`, and odd serials, paths and queries.
- **Strangers:** no token, a made-up one, a drive's key and a revoked key on the engineers' routes. A write that was held open while its engineer was disabled got 401.
- **Repeats:** one `Idempotency-Key` at two copies at once, after a new login, after a rejection, with another body, and across the upgrade.
- **Callers at once:** 192 connections polled two copies, as 300 drives and then as one, while 32 more held, benched, published, withdrew and revoked. None failed, and none took a second.
- **Restarts:** ten kills during uploads, holds and fetches lost nothing that was acknowledged. The build from before holds was upgraded in place, and then wouldn't start.
- **The database:** psql couldn't truncate the drives, change or delete a version, undo a withdrawal, leave a gap, store an unsafe set or hold a drive at a missing version.
