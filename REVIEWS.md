# Reviews

## 2027-01-07, at bff60bf
One bug, in what an engineer is told. No drive was sent an unsafe set or another model's, and no data was lost.

### Bug: the reply to a hold, a bench move or a revocation can leave out the drive's last fetch
**Input.** A model has released versions 1 and 2. Drive H last fetched version 1, and isn't held. Send `GET /gains` with H's key, and within a millisecond send `POST /drives/H/hold` with `{"version": 1}`.

**Right answer.** If the fetch gets version 2, it came before the hold, so the hold's reply has `fetched_version` 2 (NOTES.md, rule 15). If the hold came first, the fetch gets version 1.

**What it did.** In 60 of 1,000 tries the fetch got version 2, and the hold's reply, which arrived after it, had `fetched_version` 1. So the engineer is told that the drive is on the version that it's held at, when it has just been sent another. No order of the two requests gives those replies, and README.md doesn't list this among the overlaps. The list of drives showed 2 afterward, so only the reply is wrong.

Two other routes do the same, when they're sent just after a fetch:
- `POST /drives/:id/bench` with `{"bench": false}`, for a drive that last fetched version 1. In 99 of 500 tries the fetch got trial version 2, and the reply had `fetched_version` 1 and `due_version` 1. The drive seems to have left the bench on a released set.
- `POST /drives/:id/revoke`, during a drive's first fetch. In 102 of 150 tries the fetch got a set, and the reply had `fetched_version` null.

To see it every time, lock the drive's row in psql (`begin; select from drive where id = … for update`), send the fetch, then send the hold, and then commit.

### For the owner to decide
Each of these was seen, and follows from what README.md or NOTES.md says.
1. **A machine that's signed off on a trial can be left with no set.** A bench drive fetches trial 6, and is held at it. Version 7 is released, and the drive leaves the bench. It now gets 404, and releasing 6 gets 409 `superseded` unless 7 is withdrawn. The ticket says that being on the bench makes no difference to a held drive.
2. **A hold that can't be met may never show as behind.** A new drive that's held at a trial gets 404 at every fetch. The hold got 200, and `?behind=true` leaves the drive out, since both of its versions are null. NOTES.md asks whether such a hold should be refused.
3. **A drive that's held at a withdrawn version gets 404,** though the ticket says that it's sent its version. NOTES.md asks about this too.
4. **A fetch that starts just before a hold is lifted can get the newest set.** That happened in 3 of 200 tries. README.md allows it, but rule 17 and the ticket, as they're worded, don't.
5. **Holding a drive doesn't hold its twin.** With `N` held at 1, the key of an imported `n` got version 7. They're one unit, which is revoked as one.
6. **A serial with an invisible character is another unit.** `H` with a no-break space after it, or a byte order mark before it, is registered beside `H`. Revoking `H` left the first of those fetching. A paste can add either.
7. **A replaced key can get one more set.** A fetch that was waiting when its key was replaced got a set that was published during the wait.
8. **A trial counts as tried though nobody read the reply.** A bench drive sent its request and hung up without reading, and the release then got 200.
9. **An older copy that's left running ignores holds.** It sent version 2 to a drive that was held at 1, and only README.md warns of it.

Two smaller things. A drive whose model's sets are all withdrawn is told that the model "has no gain set yet". After 200,000 drives were imported with their own ids, the next registration took 13 seconds.

### What else was tried, and was right
All of it was on the built program and a real Postgres.
- **Input:** gains in about 30 spellings, the bound at 2^31 - 1 and 2^31, the largest worst case, repeated and unknown JSON fields, every kind of JSON value as a hold's `version`, and odd serials, paths and queries.
- **Strangers:** no token, a made-up one, a drive's key and a revoked key on the engineers' routes. A write that was held open while its engineer was disabled got 401.
- **Repeats:** one `Idempotency-Key` at two copies at once, after a new login, after a rejection, with another body, and across the upgrade.
- **Callers at once:** 192 connections polled two copies, as 300 drives and then as one, while 32 more held, benched, published, withdrew and revoked. None failed, and none took a second.
- **Restarts:** ten kills during uploads, holds and fetches lost nothing that was acknowledged. The build from before holds was upgraded in place, and then wouldn't start.
- **The database:** psql couldn't truncate the drives, change or delete a version, undo a withdrawal, leave a gap, store an unsafe set or hold a drive at a missing version.

## 2027-01-07, second review, at 378410d
One small bug, in what the operator is told. No drive was sent a wrong set, and no data was lost. The code hasn't changed since the review above, so its bug is still open.

### Bug: every restart says that the admin doesn't work, and to add another
**Input.** Start the program on an empty database with README.md's settings, `ADMIN_NAME=admin` and a password. Stop it, and start it again with the same settings.

**Right answer.** No warning. README.md says that those settings add an admin once for each name, and this admin exists and works. The first release, 3ba42e3, restarts without one.

**What it did.** Each start after the first printed this:

    app: WARNING: no working admin has the admin's name. A member has it or once had it, so it isn't added again. To add an admin, give a new name

That's false: `admin` then logged in, and added an engineer. An operator who follows the advice makes a needless admin, who outranks the real one. The very same line is the only sign of a real failure, when `ADMIN_NAME` is an ordinary engineer's name and no admin is added, so the two can't be told apart.

### For the owner to decide
Each of these was seen. The numbers go on from the list above.

10. **`?trial=true` in an upload's address releases the set to every drive.** `POST /models/mx/gain-sets?trial=true`, with no `trial` in the body, got 201 and `stage` `released`. README.md does put `trial` in the body. But a misspelled or null `trial` there gets 400, to prevent just this, while unknown names in a query are ignored.
11. **A fetch that's answered with 503 can count as sent.** The connection to Postgres was cut just as a bench drive's fetch of trial 2 committed. The drive got 503 and no set. It then showed `fetched_version` 2 and wasn't behind, and releasing 2 went from 409 `not_tried` to 200. Rules 14 and 15, as they're worded, forbid that. README.md says that a fetch is recorded before its reply, but only warns of a reply that's lost.
12. **README.md's settings aren't enough to serve other machines.** With `HOSTS=registry.example,127.0.0.1`, the program wouldn't start, and said that session cookies would be sent unencrypted. It started with `STET_BEHIND_PROXY=https`, which the error names. README.md mentions neither that nor TLS.

Two smaller things. If a hold waits behind another engineer's new key for that drive, the hold's reply has the replaced key's `key_made_by`, though the list of drives is right. An imported drive whose serial has over 200 characters can't be given a key, and the reply is 400 `bad_label`.

### What else was tried, and was right
All of it was on the built program and a real Postgres, in places that the review above didn't go.
- **A failing database:** a relay cut connections at random for a minute, most often at a commit, while 8 callers uploaded, held, fetched and made keys. Each of 694 uploads, retried under its `Idempotency-Key`, was stored once. Every acknowledged hold held, and every replaced key stopped working.
- **Accounts:** odd names and passwords, each kind of used name as `ADMIN_NAME`, and a weak admin's password. In 120 races of a login and a new key against a disabling or a new password, no old session survived, and no key was made after the answer. A drive's key outlasted its maker's new password.
- **A fleet:** one engineer made 1,600 keys, up to 100 at once, and 200 callers at once registered, held and uploaded. None failed. Revoked and made-up keys polling from the same address didn't shut out good ones. While one drive polled on 1,500 connections, another's fetch took under 0.1 seconds, and holding or revoking the first took under a second.
- **Size:** with 300,000 drives and 20,000 versions of one model, the slowest request was `?behind=true`, at 1.3 seconds. Paging through 172,429 drives that were behind repeated none.
- **HTTP:** HTTP/1.0, pipelined requests from different callers, two `Authorization` headers, `Range` and conditional headers, an upload cut short, odd `limit` and `after`, and one `Idempotency-Key` for two drives, models or engineers. README.md's curl commands all work.
- **Upgrades and backups:** the first release's database, with twins and control characters in its serials, was upgraded straight to this build, with kills during startup. Every key fetched the same reply. A `pg_dump` and a restore kept every stage, hold and key.
- **Postgres's settings:** another time zone, date style, client encoding or default isolation changed no reply.

Not tried: a database with another locale or encoding, and TLS.
