# Drive Tuning Registry

An HTTP service on Postgres that stores versioned current-loop gain sets for motor drives. Engineers publish sets for each drive model, and each drive fetches its model's newest set with its own key. A set is accepted only if both gains fit their fixed-point format exactly, and the integrator can't overflow a signed 32-bit accumulator.

## Running it
`stet build` writes the program to tmp/main. It needs Postgres 14 or later, and creates its own tables. Several copies can share one database.

    export DATABASE_URL=postgres://registry@localhost/registry
    export ADMIN_NAME=admin ADMIN_PASSWORD='choose a long password'
    tmp/main

The ADMIN settings add the first account, once. It listens on 127.0.0.1:8080 unless you set HOST and PORT, and HOSTS lists the names that it answers to.

## Using it
Log in, add a model, and publish a set:

    api=http://127.0.0.1:8080
    token=$(curl -s $api/login --json '{"name": "admin", "password": "choose a long password"}' | jq -r .token)
    curl $api/models --oauth2-bearer $token --json '{"name": "mx-200"}'
    curl $api/models/mx-200/gain-sets --oauth2-bearer $token --json '{
      "format": {"word_bits": 16, "fraction_bits": 15},
      "kp": 0.25, "ki": 0.5, "max_error": 2048, "steps": 63}'

Register a drive, make its key, and fetch as the drive does:

    id=$(curl -s $api/models/mx-200/drives --oauth2-bearer $token --json '{"serial": "SN 1"}' | jq .id)
    key=$(curl -s $api/drives/$id/key --oauth2-bearer $token --json '{"password": "choose a long password"}' | jq -r .key)
    curl $api/gains --oauth2-bearer $key

```json
{"model": "mx-200", "version": 1, "format": {"word_bits": 16, "fraction_bits": 15},
 "kp": "0.25", "ki": "0.5", "kp_raw": 8192, "ki_raw": 16384, "max_error": 2048, "steps": 63,
 "published_by": "…", "published_at": "…"}
```

| An upload's field | What it is |
|-|-|
| `format` | A signed two's complement word. `word_bits` is 1 to 64 and includes the sign, and `fraction_bits` is 0 to 64. Q15 is 16 and 15 |
| `kp`, `ki` | The gains, as JSON numbers or strings, read digit for digit. A drive stores the *raw* integer, which is the gain × 2^`fraction_bits` |
| `max_error` | The largest current error of either sign, in the drive's own counts, from 1 to 2^32 - 1 |
| `steps` | How many errors the integrator adds up, from zero, before it's clamped, from 1 to 2^32 - 1 |

The worst case is |`ki_raw`| × `max_error` × `steps`. With 64 steps, the set above gets 422:

```json
{"error": "the accumulator could overflow: the integrator's worst case is 2147483648, and its limit is 2147483647",
 "code": "rejected", "worst_case": "2147483648", "limit": 2147483647,
 "problems": [{"code": "integrator_overflow"}]}
```

The other problems are `kp_not_representable` and `ki_not_representable`. Those come with the format's `nearest` values, `below` and `above` the gain. A malformed upload gets 400, and names the field.

| Route | Who | What it does |
|-|-|-|
| `GET /gains` | A drive | Returns its model's newest set, or 404 if there's none yet. A revoked drive gets 401 |
| `POST /models`, `GET /models` | Engineers | Adds a model by `name`, or lists them |
| `POST /models/:model/gain-sets` | Engineers | Publishes the next version. Send an `Idempotency-Key` header, so that a retry doesn't publish twice |
| `GET /models/:model/gain-sets`, `…/:version` | Engineers | Lists the versions, newest first, or returns one |
| `POST /models/:model/drives`, `GET` the same | Engineers | Registers a drive by `serial`, or lists them |
| `POST /drives/:id/key` | Engineers | Takes your `password`, and makes a key that's shown once. The drive's last key stops working |
| `POST /drives/:id/revoke` | Engineers | Revokes a drive for good |
| `POST /login` | Anyone | Takes a `name` and `password`, and returns a token that lasts 12 hours |
| `POST /logout`, `POST /password` | Engineers | Ends the session, or takes `old_password` and `new_password` and returns a new token |
| `POST /engineers`, `GET /engineers`, `POST /engineers/:id/disable` | Admins | Adds an engineer by `name` and `password`, lists them, or shuts one out |
| `GET /healthz` | Anyone | Says that the server is up |

Models, versions and drives are listed in pages of up to 100. Pass a page's `next` as `?after=`.

## What's proved and what's tested
**Proved,** for every upload once its numbers have been read:
- An accepted set's raw integers fit its word, and equal the proposed gains exactly. Its format, error and step count are those proposed.
- An integrator that starts at zero and adds `ki_raw` × error stays within 32 bits, for any errors up to `max_error` and any number of them up to `steps`.
- The check of that bound is exact, and can't overflow itself.
- A set whose gains are representable and whose worst case is at most 2^31 - 1 is never rejected, and every rejection has the exact worst case.
- The upload route only passes such a set on to be saved, under the model in its path.

**Checked at run time:** the database refuses to store an unsafe set, to update or delete a published version, to move a drive to another model, or to undo a revocation. A stored set is tested against the format and the bound again each time that it's read.

**Only tested:**
- Reading and printing decimal numbers, and a rejection's list of problems and nearest values. These are also compared with Python's exact fractions, through the built program.
- The SQL that saves and fetches sets, and so that a drive gets the newest set for its own model and a revoked one gets nothing.
- Accounts, keys, and who may call each route.
- Uploads and revocations that race, lost replies, and crashes.
