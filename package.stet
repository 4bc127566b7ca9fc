stet 55 sha384:26ddffcae810c9e652173bd82c143449b901fbec22662ef3d37be99e9c436ea6b13803723d2f2c6d0cbd96cded67af8a

// All that this program may access.
limits src/main.stet
  may listen on ($HOST or 127.0.0.1):($PORT or 8080)
  may connect to $DATABASE_URL

  // One file says which rows a statement can reach. Plain SQL can reach any.
  only src/access may use server/tables
  nobody may use db.unchecked

  // A drive reads no set but the one that it's due.
  only src/due may use src/access.own_model_sets

  // Only these may make, list or remove a drive's key.
  only src/drive_keys may use api_keys_sql.device_key_rights
  only src/key_origins may use api_keys_sql.list_device_keys
  only src/drive_keys, src/drives may use api_keys_sql.revoke_device_keys

  // Writes take turns by their own locks. A drive's fetch is a GET that writes, since it's recorded.
  only src/main may use db.all_read_committed
  only src/fetching may use db.beside_the_request
  nobody may use other opt-outs
