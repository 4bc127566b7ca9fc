# Drive Tuning Registry

An HTTP service on Postgres that stores versioned current-loop gain sets for motor drives. Engineers publish sets for each drive model, and each drive fetches its model's newest set with its own key. A set can be tried on bench drives before it's released, and withdrawn if it's bad, and a drive can be held at one version. A set is accepted only if both gains fit their fixed-point format exactly, and the integrator can't overflow a signed 32-bit accumulator.

## Running it
`stet build` writes the program to tmp/main. It needs Postgres 14 or later, and creates its own tables. Several copies can share one database.

    export DATABASE_URL=postgres://registry@localhost/registry
    export ADMIN_NAME=admin ADMIN_PASSWORD='choose a long password'
    tmp/main

The ADMIN settings add an admin, once for each name. If an ordinary engineer or a disabled account has that name, the server adds nobody, logs a warning and starts anyway. To replace an admin who has left or lost their password, restart with a name that no account has, log in by it, and disable the old one.

The server listens on 127.0.0.1:8080 unless you set HOST and PORT, and HOSTS lists the names that it answers to.

**When you upgrade from a build without stages, stop the older copies before the first trial or withdrawal.** One that's still serving would send those sets to every drive, and it records no fetches. It can't be started again once the database is upgraded. Every stored version counts as released at once, no drive is on the bench, and each shows no fetch until its next one.

**When you upgrade from a build without holds, stop the older copies before the first hold.** One that's still serving would send a held drive its model's newest set. It can't be started again either. No stored drive is held.

**When you upgrade from a build without the table `last_key`, stop the older copies before engineers use the new ones.** The two don't take the same locks, so an upload or a registration that's sent to each at the same moment could fail, or store one unit twice.

## Using it
Log in, add a model, and publish a set:

    api=http://127.0.0.1:8080
    token=$(curl -s $api/login --json '{"name": "admin", "password": "choose a long password"}' | jq -r .token)
    curl $api/models --oauth2-bearer $token --json '{"name": "mx-200"}'
    curl $api/models/mx-200/gain-sets --oauth2-bearer $token --json '{
      "format": {"word_bits": 16, "fraction_bits": 15},
      "kp": 0.25, "ki": 0.5, "max_error": 2048, "steps": 63}'

Register a drive, make its key, and fetch as the drive does:

    id=$(curl -s $api/models/mx-200/drives --oauth2-bearer $token --json '{"serial": "SN 1"}' | jq .id)
    key=$(curl -s $api/drives/$id/key --oauth2-bearer $token --json '{"password": "choose a long password"}' | jq -r .key)
    curl $api/gains --oauth2-bearer $key

```json
{"model": "mx-200", "version": 1, "format": {"word_bits": 16, "fraction_bits": 15},
 "kp": "0.25", "ki": "0.5", "kp_raw": 8192, "ki_raw": 16384, "max_error": 2048, "steps": 63,
 "published_by": "…", "published_at": "…"}
```

| An upload's field | What it is |
|-|-|
| `format` | A signed two's complement word. `word_bits` is 1 to 64 and includes the sign, and `fraction_bits` is 0 to 64. Q15 is 16 and 15 |
| `kp`, `ki` | The gains, as JSON numbers or strings, read digit for digit. A drive stores the *raw* integer, which is the gain × 2^`fraction_bits` |
| `max_error` | The largest current error of either sign, in the drive's own counts, from 1 to 2^32 - 1 |
| `steps` | How many errors the integrator adds up, from zero, before it's clamped, from 1 to 2^32 - 1 |
| `trial` | Optional. If it's true, only bench drives get the set until it's released. Otherwise it's released at once |

The worst case is |`ki_raw`| × `max_error` × `steps`. With 64 steps, the set above gets 422:

```json
{"error": "the accumulator could overflow: the integrator's worst case is 2147483648, and its limit is 2147483647",
 "code": "rejected", "worst_case": "2147483648", "limit": 2147483647,
 "problems": [{"code": "integrator_overflow"}]}
```

The other problems are `kp_not_representable` and `ki_not_representable`. Those come with the format's `nearest` values, `below` and `above` the gain. A malformed upload gets 400, and names the field. An upload whose address has a query, such as `?trial=true`, gets 400 too, since its fields go in its body. A bare `?` is no query.

| Route | Who | What it does |
|-|-|-|
| `GET /gains` | A drive | Returns its newest set, or 404 if there's none. A revoked drive gets 401 |
| `POST /models`, `GET /models` | Engineers | Adds a model by `name`, or lists them |
| `POST /models/:model/gain-sets` | Engineers | Publishes the next version. Send an `Idempotency-Key` header, so that a retry doesn't publish twice |
| `GET /models/:model/gain-sets`, `…/:version` | Engineers | Lists the versions, newest first, or returns one |
| `POST /models/:model/gain-sets/:version/release` | Engineers | Releases a trial to every drive |
| `POST /models/:model/gain-sets/:version/withdraw` | Engineers | Takes a `reason` of 1 to 500 characters, and withdraws a version for good |
| `POST /models/:model/drives`, `GET` the same | Engineers | Registers a drive by `serial`, or lists them. With `?behind=true`, it lists only those that are behind |
| `POST /drives/:id/bench` | Engineers | Takes a boolean `bench`, and puts a drive on the bench or takes it off. A revoked drive gets 409 `revoked` |
| `POST /drives/:id/hold` | Engineers | Takes a `version` of the drive's model, and holds the drive at it. Null lifts the hold. A revoked drive gets 409 `revoked` |
| `POST /drives/:id/key` | Engineers | Takes your `password`, and makes a key that's shown once. The drive's last key stops working |
| `POST /drives/:id/revoke` | Engineers | Revokes a drive for good, along with any other that's in service as the same unit |
| `POST /login` | Anyone | Takes a `name` and `password`, and returns a token that lasts 12 hours |
| `POST /logout`, `POST /password` | Engineers | Ends the session, or takes `old_password` and `new_password` and returns a new token |
| `POST /engineers`, `GET /engineers`, `POST /engineers/:id/disable` | Admins | Adds an engineer by `name` and `password`, lists them, or shuts one out |
| `GET /healthz` | Anyone | Says that the server is up |

A unit that's in service can't be registered again. Two serials of one model name the same unit if they're equal once spaces, tabs, CRs and LFs are dropped from both ends, ignoring the case of A to Z. All else is compared exactly, whatever the database's locale. So `SN 1` and `sn 1` are one unit, but `É1` and `é1` are two, and so are serials whose inner spaces differ.

A drive is shown with `key_made_by`, an engineer's id, and `key_made_at`, for the key that works now. Both are null if it has no key or is revoked. Keys outlast their maker, so when an engineer leaves, look for their id in each model's drives, and replace those keys.

Models, versions and drives are listed in pages of up to 100. Pass a page's `next` as `?after=`, along with any `behind`.

## Trying a set, and taking one back
Put a drive on the bench, publish a trial, and release it once that drive has run it:

    curl $api/drives/$id/bench --oauth2-bearer $token --json '{"bench": true}'
    curl $api/models/mx-200/gain-sets --oauth2-bearer $token --json '{
      "format": {"word_bits": 16, "fraction_bits": 15},
      "kp": 0.0625, "ki": 0.5, "max_error": 2048, "steps": 63, "trial": true}'
    curl $api/gains --oauth2-bearer $key
    curl $api/models/mx-200/gain-sets/2/release --oauth2-bearer $token -X POST

If it turns out to be bad, withdraw it, and see which drives haven't caught up:

    curl $api/models/mx-200/gain-sets/2/withdraw --oauth2-bearer $token --json '{"reason": "rings at 2 kHz"}'
    curl "$api/models/mx-200/drives?behind=true" --oauth2-bearer $token

A version's `stage` is `trial`, `released` or `withdrawn`. Unless it's held, a drive's *newest set* is its model's highest version that's released, or for a bench drive, the highest that's released or a trial.

**Firmware authors: a drive's version can go down,** after a withdrawal, when it leaves the bench or when it's held. Load whatever set is sent, and don't skip one for having a lower number. If every set is withdrawn, or the one that it's held at is, a drive that had one gets 404. The registry can't take back gains that a drive has loaded, so the firmware has to decide what to do then.

A release gets 409 with the first of these codes that applies: `withdrawn`; `superseded`, if a higher version's stage is `released`; `not_tried`, if no bench drive has been sent it. Releasing a released version or withdrawing a withdrawn one changes nothing. A withdrawn version is still listed, and keeps its number.

Engineers are shown a version's `stage`, `released_by`, `released_at`, `withdrawn_by`, `withdrawn_at` and `withdrawn_reason`, and drives aren't. The last five are null until that happens, and then never change. A version that's released at once shows its publication as its release.

| A drive's field | What it is |
|-|-|
| `bench` | Whether it's sent trials. A new drive isn't |
| `held_version` | The version that it's held at, or null. A new drive isn't held |
| `due_version` | The version that it would be sent now, or null if there's none or it's revoked |
| `fetched_version`, `fetched_at` | The last set that it was sent, and when, or null |

A drive is *behind* if it's in service and its `fetched_version` differs from its `due_version`. Null differs from any number. One that's in service and held is also behind whenever its `due_version` is null.

The reply to a hold, a bench move or a revocation shows the drive as that change left it, with every fetch and key that came before.

The registry knows what it sent, and not what arrived. A fetch is recorded just before its reply goes out, so it still counts, and still makes a trial tried, if that reply is lost or is a 503 that says it may have been done. If one drive has two fetches under way, they're recorded in the order that their sets were picked, but the replies could cross on the network.

## Holding a drive
To keep a drive at the version that its machine was signed off with, hold it. Send another number to move the hold, or null to lift it:

    curl $api/drives/$id/hold --oauth2-bearer $token --json '{"version": 1}'
    curl $api/drives/$id/hold --oauth2-bearer $token --json '{"version": null}'

That version is then the drive's newest set, whatever is released or tried later, and `due_version` and `behind` follow it. The drive needn't have fetched it before. A hold outlasts a new key, and a revoked drive still shows it. A `version` that's missing, or that the drive's model doesn't have, gets 400.

**A hold doesn't override a version's stage.** If the held version is withdrawn, or is a trial and the drive is off the bench, the drive gets 404, and never another version. It stays held, and its `due_version` is null, so it's behind, even if it has never fetched. Such a hold is accepted, so look at `due_version` in the reply.

## What's proved and what's tested
**Proved,** for every input:
- A gain is read without rounding. Any JSON number can be read, if it has up to 200 digits and any exponent is from -999 to 999.
- Gains, nearest values and worst cases are printed exactly. So the gain that's printed is the number that the engineer wrote.
- An accepted set's raw integers fit its word, and equal the proposed gains exactly. Its format, error and step count are those proposed.
- An integrator that starts at zero and adds `ki_raw` × error stays within 32 bits, for any errors up to `max_error` and any number of them up to `steps`.
- The check of that bound is exact, and can't overflow itself.
- A well-formed set whose gains are representable and whose worst case is at most 2^31 - 1 is never rejected.
- A rejection has the exact worst case, and lists each of the upload's problems once, and no other. Its `nearest` values are the format's closest on each side, and a side is only left out if the format has none there. Either value fits the format if it's copied into the next upload.
- An upload gives the database the set that was proposed, with its model, its engineer and its `trial` unchanged. A rejected upload adds no version.
- `GET /gains` looks up the key's drive each time, and sends no set if it's revoked. Every field that it sends, including `model` and `version`, comes from one stored version.
- `GET /gains` sends no set without first calling the code that records the fetch. That this code stores the fetch, and marks a trial as tried, is only tested.
- A request to hold a drive is refused if its `version` is found to be missing, so it can't lift the hold by mistake. Telling a missing `version` from a null, and storing the hold, are only tested.
- Every route but `POST /login` and `GET /healthz` needs a session or a key. Which of those it accepts is only tested, such as that a drive's key can't read sets through an engineer's route.

The proofs start once a request's JSON has been split into fields, and stop at the values that are handed to the JSON and SQL libraries. They trust those libraries' own claims, and can't see what a SQL statement does. They don't say that a request succeeds, so that's tested.

**Checked on every call,** with a proof that nothing is published or sent unless the check passed. One that fails gives 500:
- A new version is read back before the commit, and has to have the upload's model, set and `trial`.
- The drive that a fetch finds has to be the one that its key was made for, and the set that it finds has to be for that drive's model.
- That set, when it's read, can't be withdrawn, and can only be a trial if the drive is on the bench. If the drive is held, it has to be the held version.
- A stored set is tested against its format and the bound each time that it's read.

**Checked by the database,** whichever program writes to it. It refuses to:
- store an unsafe set, or a version that would leave a gap
- delete a published version, or update it, except to add its release or its withdrawal, once each
- release a trial that's withdrawn, or that isn't marked as tried
- delete a drive, change its id or its model, or undo its revocation
- hold a drive at a version that its model doesn't have
- rename or delete a model
- truncate the tables of models, sets or drives

Those rules stop mistakes, and not someone who sets out to break them. Whoever owns the tables can turn them off. Any other writer can skip all but those against unsafe sets and truncation, by tampering with the setting `stet.notes`. Whoever can write to `st_key` can make a key for any drive that's in service. Whoever can insert a set can release it at once, and the database takes any writer's word for which drives are on the bench or held, what they fetched and which sets were tried. So give other programs' roles only the rights that they need, and never `update` or `delete` on models, sets or drives. Rows that were stored before a rule was added aren't checked against it.

**Only tested:**
- How JSON is read and written, what a missing field means, the sentence in a rejection's `error`, and which handler each route runs. Verdicts and replies are also compared with Python's exact fractions, through the built program.
- That the SQL picks the highest version that a drive may be sent, and that registering a drive, making its key and revoking it act on the right drive and model. What every key fetches is compared with a plain model of the registry.
- Which releases are refused, and that a release, a withdrawal, a hold or a move to the bench changes the right version or drive and no other. Those are compared with a plain model. Who is shown as having released or withdrawn a version, and when, is tested by examples.
- That a held drive does get its version, and each drive's `held_version`, `due_version`, `fetched_version` and whether it's behind. Those are compared with a plain model too.
- Which serials are refused, that a unit in service can't be registered again, and that revoking it cuts off all of its keys and no others. The last two are compared with a plain model. The database itself only refuses a serial that's exactly the same, so another program can store a unit twice.
- That a drive can't tell when another model gets a set, and that a revoked drive can't tell when its own does.
- Accounts, keys, and which signed-in callers may use each route. That includes keeping a drive's key from doing an engineer's work, and shutting out an admin.
- Listing models, versions and drives, and who made each drive's key.
- That an upload with a query is refused, what a drive that's due nothing is told, and when a start warns about the admin's name.
- That the reply to a hold, a bench move or a revocation shows every fetch and key before it, and that a drive's polling fails none of them. Replies are compared with the list of drives, after requests that queue for one drive, and while it polls two copies of the built program.
- Uploads, fetches, releases, withdrawals, holds, registrations and revocations that race, lost replies, and crashes.

A change doesn't stop a read that's already under way:
- A fetch can finish after its drive is revoked or leaves the bench, but only with a set that it was due before that.
- A fetch that overlaps a change to its drive's hold goes by the hold as it is when the fetch reaches the drive's row, which may be before or after that change. One that starts after a hold was answered goes by that hold, or by a later change to it.
- A fetch that began before a withdrawal was answered can still get that set. Its drive then shows as behind.
- A fetch can finish after its key is replaced, even with a set that was published a moment later.
- An engineer who holds a request open can still get its answer for about 3 seconds after being disabled.
