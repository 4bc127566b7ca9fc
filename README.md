# Drive Tuning Registry

Motor drives run their current loops with fixed-point gains, and a set of gains that overflows the integrator can run a motor away. This HTTP service keeps such a set from reaching a drive.

Engineers publish numbered versions of each drive model's gains, and each drive fetches its set with its own key. A set is accepted only if both gains fit their fixed-point format exactly, and the integrator can't overflow a signed 32-bit accumulator. Engineers can also try a set on bench drives first, withdraw a bad one, hold a drive at one version, and revoke a drive. The data is kept in Postgres.

## Publish a set and fetch it
You need Stet, Postgres 14 or later, jq, and curl 7.82 or later. In this folder, start the server. This command also starts a Postgres of its own:

    ADMIN_NAME=admin ADMIN_PASSWORD='choose a long password' stet run

Once it's serving, go to another terminal. Log in, add a model, and publish a set:

    api=http://127.0.0.1:8080
    token=$(curl -s $api/login --json '{"name": "admin", "password": "choose a long password"}' | jq -r .token)
    curl $api/models --oauth2-bearer $token --json '{"name": "mx-200"}'
    curl $api/models/mx-200/gain-sets --oauth2-bearer $token --json '{
      "format": {"word_bits": 16, "fraction_bits": 15},
      "kp": 0.25, "ki": 0.5, "max_error": 2048, "steps": 63}'

Register a drive, make its key, and fetch as the drive does:

    id=$(curl -s $api/models/mx-200/drives --oauth2-bearer $token --json '{"serial": "SN 1"}' | jq .id)
    key=$(curl -s $api/drives/$id/key --oauth2-bearer $token --json '{"password": "choose a long password"}' | jq -r .key)
    curl $api/gains --oauth2-bearer $key

The drive gets the gains as they were written, and the *raw* integers that it stores:

```json
{"model": "mx-200", "version": 1, "format": {"word_bits": 16, "fraction_bits": 15},
 "kp": "0.25", "ki": "0.5", "kp_raw": 8192, "ki_raw": 16384, "max_error": 2048, "steps": 63,
 "published_by": "…", "published_at": "…"}
```

The integrator's worst case is |`ki_raw`| × `max_error` × `steps`. If you publish that set again with 64 steps, it gets 422:

```json
{"error": "the accumulator could overflow: the integrator's worst case is 2147483648, and its limit is 2147483647",
 "code": "rejected", "worst_case": "2147483648", "limit": 2147483647,
 "problems": [{"code": "integrator_overflow"}]}
```

## What's proved and what's tested
**These are proved,** for every input:
- An accepted set can't overflow. An integrator that starts at zero stays within 32 bits, for any errors up to `max_error` and any number of them up to `steps`. The check itself is exact, and can't overflow either.
- No gain is rounded. It's read digit for digit, its raw integer fits the word and equals it exactly, and it's printed as the same number. Any JSON number within the limits under "Uploads" can be read.
- A well-formed set is never rejected if its gains fit the format and its worst case is at most 2^31 - 1.
- A rejection adds no version. It gives the exact worst case, and lists each of the upload's problems once, and no other. The values that it suggests are the format's nearest on each side that has one, and they fit if they're copied into the next upload.
- An upload gives the database the set that was proposed, with its model, its engineer and its `trial` unchanged.
- Each fetch looks up its key's drive, and sends no set if that's revoked. Every field of a set that it sends comes from one stored version. It sends none without first calling the code that records the fetch.
- A hold whose `version` is found to be missing is refused, so it can't lift a hold by mistake.
- Every route but `POST /login` and `GET /healthz` needs a session or a key.

The proofs start once a request's JSON has been split into fields, and stop at the values that are handed to the JSON and SQL libraries. They trust those libraries' own claims, can't see what a SQL statement does, and don't say that a request succeeds.

**These are checked on every call.** It's proved that nothing is published or sent unless they pass, and one that fails gives 500:
- A new version is read back before the commit, and has to have the upload's model, set and `trial`.
- A fetch has to find the drive that its key was made for, and a set of that drive's model. The set can't be withdrawn, can only be a trial if the drive is on the bench, and has to be the held version if the drive is held.
- A stored set has to fit its format and the bound each time that it's read.

**The rest is only tested,** and `stet test` runs those tests:
- The server is compared with plain models on generated steps. That covers which version each drive is due and gets, that its fetch is recorded, which drives are behind and which releases are refused. It also covers which serials are one unit, and that each change, key or revocation acts on the right drive or version and no other.
- Other tests cover accounts, which callers may use each route, and that neither a revoked drive nor another model's can tell when a set is published. They also cover the lists, who is shown as having done what, how JSON is read and written (such as a missing `version` against a null), the wording of errors, the database's own rules and upgrades.
- Requests are made to race and to queue for one drive, replies are lost, and the server is crashed.
- With `--scripts`, two copies of the built program run while drives poll them, and their verdicts are compared with Python's exact fractions.

The rest of this page is for reference, and NOTES.md has the finer rules.

## Routes
| Route | Who | What it does |
|-|-|-|
| `GET /gains` | A drive | Returns the set that it's due, or 404 if there's none. A revoked drive gets 401 |
| `POST /models`, `GET /models` | Engineers | Adds a model by `name`, or lists them |
| `POST /models/:model/gain-sets` | Engineers | Publishes the next version. Send an `Idempotency-Key` header, so that a retry doesn't publish twice |
| `GET /models/:model/gain-sets`, `…/:version` | Engineers | Lists the versions, newest first, or returns one |
| `POST /models/:model/gain-sets/:version/release` | Engineers | Releases a trial to every drive |
| `POST /models/:model/gain-sets/:version/withdraw` | Engineers | Takes a `reason` of 1 to 500 characters, and withdraws a version for good |
| `POST /models/:model/drives`, `GET` the same | Engineers | Registers a drive by `serial`, or lists them. With `?behind=true`, it lists only those that are behind |
| `POST /drives/:id/bench` | Engineers | Takes a boolean `bench`, and puts a drive on the bench or takes it off. A revoked drive gets 409 `revoked` |
| `POST /drives/:id/hold` | Engineers | Takes a `version` of the drive's model, and holds the drive at it. Null lifts the hold. A revoked drive gets 409 `revoked` |
| `POST /drives/:id/key` | Engineers | Takes your `password`, and makes a key that's shown once. The drive's last key stops working |
| `POST /drives/:id/revoke` | Engineers | Revokes a drive for good, along with any other that's in service as the same unit |
| `POST /login` | Anyone | Takes a `name` and `password`, and returns a token that lasts 12 hours |
| `POST /logout`, `POST /password` | Engineers | Ends the session, or takes `old_password` and `new_password` and returns a new token |
| `POST /engineers`, `GET /engineers`, `POST /engineers/:id/disable` | Admins | Adds an engineer by `name` and `password`, lists them, or shuts one out |
| `GET /healthz` | Anyone | Says that the server is up |

Models, versions and drives are listed in pages of 100, or of a `?limit=` from 1 to 100. Pass a page's `next` as `?after=`, along with any `behind`.

## Uploads
| Field | What it is |
|-|-|
| `format` | A signed two's complement word. `word_bits` is 1 to 64 and includes the sign, and `fraction_bits` is 0 to 64. Q15 is 16 and 15 |
| `kp`, `ki` | The gains, as JSON numbers or strings of up to 200 digits, with any exponent from -999 to 999. The raw integer is the gain × 2^`fraction_bits` |
| `max_error` | The largest current error of either sign, in the drive's own counts, from 1 to 2^32 - 1 |
| `steps` | How many errors the integrator adds up, from zero, before it's clamped, from 1 to 2^32 - 1 |
| `trial` | Optional. If it's true, only bench drives get the set until it's released. Otherwise it's released at once |

A rejection's problems are `integrator_overflow`, `kp_not_representable` and `ki_not_representable`. The last two come with the format's `nearest` values, `below` and `above` the gain.

A malformed upload gets 400, and names the field. So that `?trial=true` can't be ignored, an upload whose address has a query gets 400 too. A bare `?` is no query.

## Trying a set, and taking one back
Put a drive on the bench, publish a trial, and release it once that drive has run it:

    curl $api/drives/$id/bench --oauth2-bearer $token --json '{"bench": true}'
    curl $api/models/mx-200/gain-sets --oauth2-bearer $token --json '{
      "format": {"word_bits": 16, "fraction_bits": 15},
      "kp": 0.0625, "ki": 0.5, "max_error": 2048, "steps": 63, "trial": true}'
    curl $api/gains --oauth2-bearer $key
    curl $api/models/mx-200/gain-sets/2/release --oauth2-bearer $token -X POST

If it turns out to be bad, withdraw it, and see which drives haven't caught up:

    curl $api/models/mx-200/gain-sets/2/withdraw --oauth2-bearer $token --json '{"reason": "rings at 2 kHz"}'
    curl "$api/models/mx-200/drives?behind=true" --oauth2-bearer $token

A version's `stage` is `trial`, `released` or `withdrawn`. Unless it's held, a drive is *due* its model's highest version that's released, or for a bench drive, the highest that's released or a trial. So to go back to older gains, withdraw the later versions, or publish those gains again.

A release gets 409 with the first of these codes that applies: `withdrawn`; `superseded`, if a higher version's stage is `released`; `not_tried`, if no bench drive has been sent it. Releasing a released version or withdrawing a withdrawn one changes nothing. A withdrawn version is still listed, and keeps its number.

Engineers are shown a version's `stage`, `released_by`, `released_at`, `withdrawn_by`, `withdrawn_at` and `withdrawn_reason`, and drives aren't. The last five are null until that happens, and then never change. A version that's released at once shows its publication as its release.

**Firmware has to load whatever set is sent, even one with a lower number.** A drive's version can go down after a withdrawal, when it leaves the bench or when it's held, and a drive that had a set can get 404. The registry can't take back gains that a drive has loaded, so the firmware has to decide what to do then.

## Holding a drive
To keep a drive at the version that its machine was signed off with, hold it. Send another number to move the hold, or null to lift it:

    curl $api/drives/$id/hold --oauth2-bearer $token --json '{"version": 1}'
    curl $api/drives/$id/hold --oauth2-bearer $token --json '{"version": null}'

The drive is then due that version, whatever is released or tried later, and needn't have fetched it before. A hold outlasts a new key, and a revoked drive still shows it. A `version` that's missing, or that the drive's model doesn't have, gets 400.

**A hold doesn't override a version's stage.** If the held version is withdrawn, or is a trial and the drive is off the bench, the drive stays held and gets 404. Such a hold is accepted, so look for a null `due_version` in the reply.

So a drive that's held at a trial has to stay on the bench until that trial is released. Releasing a higher version prevents that, since the trial is then `superseded` until every higher release is withdrawn.

## Drives
| Field | What it is |
|-|-|
| `bench` | Whether it's sent trials. A new drive isn't |
| `held_version` | The version that it's held at, or null. A new drive isn't held |
| `due_version` | The version that it would be sent now, or null if there's none or it's revoked |
| `fetched_version`, `fetched_at` | The last set that it was sent, and when, or null |
| `key_made_by`, `key_made_at` | The id of the engineer who made the key that works now, and when. Both are null if it has no key or is revoked |

A drive is *behind* if it's in service and its `fetched_version` differs from its `due_version`. Null differs from any number. One that's in service and held is also behind whenever its `due_version` is null, even if it has never fetched.

Keys outlast their maker. So when an engineer leaves, look for their id in each model's drives, and replace those keys. To retire a drive or move it to another model, revoke it.

A *unit* that's in service can't be registered again. Two serials of one model name the same unit if they're equal once spaces, tabs, CRs and LFs are dropped from both ends, ignoring the case of A to Z. All else is compared exactly, whatever the database's locale. So `SN 1` and `sn 1` are one unit, but `É1` and `é1` are two, and so are serials whose inner spaces differ.

## Requests that overlap
The times of requests that overlap can be slightly out of order. A `fetched_at` can be a few milliseconds after `revoked_at`, a `released_at` just after `withdrawn_at`, and a version's `published_at` just after the next one's. It's the version number that says which set is newer.

The reply to a hold, a bench move or a revocation shows the drive as that change left it, with every fetch and key that came before. But a change doesn't stop a read that's already under way:
- A fetch can finish after its drive is revoked or leaves the bench, but only with a set that it was due before that.
- A fetch that overlaps a change to its drive's hold may go by the hold before or after that change. One that starts after a hold was answered goes by that hold, or by a later change to it.
- A fetch that began before a withdrawal was answered can still get that set. Its drive then shows as behind.
- A fetch can finish after its key is replaced, even with a set that was published a moment later.
- An engineer who holds a request open can still get its answer for about 3 seconds after being disabled.

The registry knows what it sent, and not what arrived. A fetch is recorded just before its reply goes out, so it still counts, and still makes a trial tried, if that reply is lost or is a 503 that says it may have been done. If one drive has two fetches under way, they're recorded in the order that their sets were picked, but the replies could cross on the network.

## Running it on your own database
`stet build` writes the program to tmp/main. Give it a database, in which it creates its own tables. Several copies can share one.

    export DATABASE_URL=postgres://registry@localhost/registry
    export ADMIN_NAME=admin ADMIN_PASSWORD='choose a long password'
    tmp/main

The ADMIN settings add an admin, once for each name. If an ordinary engineer or a disabled account has that name, the server adds nobody, logs a warning and starts anyway. To replace an admin who has left or lost their password, restart with a name that no account has, log in by it, and disable the old one.

### Serving other machines
The server speaks plain HTTP, on 127.0.0.1:8080 unless you set `HOST` and `PORT`. To serve other machines, put a proxy that handles TLS in front of it, and have that pass on the `Host` header and add `X-Forwarded-For`. Then add these settings:

    export HOSTS=registry.example,127.0.0.1
    export STET_BEHIND_PROXY=https

`HOSTS` lists the names that the server answers to, and a request for another, such as other.example, gets 421. `STET_BEHIND_PROXY=https` says that callers reach the proxy over TLS. With a real name in `HOSTS` and without that setting, the program stops with an error, since sessions would be sent unencrypted.

### Upgrading
A new build upgrades the database as it starts. Stop the older copies in time:

| If the older build has no | Stop its copies before | Or else |
|-|-|-|
| Stages | The first trial or withdrawal | They would send those sets to every drive, and they record no fetches |
| Holds | The first hold | They would send a held drive its model's newest set |
| Table `last_key` | Engineers use the new copies | The two builds take different locks, so an upload or a registration that's sent to each at once could fail, or store one unit twice |

A build without stages or holds can't be started again on the upgraded database. Versions from before stages count as released at once, and a drive from then is off the bench, and shows no fetch until its next one. A drive from before holds isn't held.

### Other programs that write to the database
Whichever program writes to it, the database refuses to:
- store an unsafe set, or a version that would leave a gap
- delete a published version, or update it, except to add its release or its withdrawal, once each
- release a trial that's withdrawn, or that isn't marked as tried
- delete a drive, change its id or its model, or undo its revocation
- hold a drive at a version that its model doesn't have
- rename or delete a model
- truncate the tables of models, sets or drives

It only refuses a serial that's exactly the same as one in service, so another program can store a unit twice. Rows that were stored before a rule was added aren't checked against it.

Those rules stop mistakes, and not someone who sets out to break them. Whoever owns the tables can turn them off. Any other writer can skip all but those against unsafe sets and truncation, by tampering with the setting `stet.notes`. Whoever can write to `st_key` can make a key for any drive that's in service. Whoever can insert a set can release it at once, and the database takes any writer's word for which drives are on the bench or held, what they fetched and which sets were tried. So give other programs' roles only the rights that they need, and never `update` or `delete` on models, sets or drives.
