# Drive Tuning Registry

An HTTP service on Postgres that stores versioned current-loop gain sets for motor drives.
