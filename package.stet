stet 55 sha384:26ddffcae810c9e652173bd82c143449b901fbec22662ef3d37be99e9c436ea6b13803723d2f2c6d0cbd96cded67af8a

// All that this program may access. If its code needs more, stet check says what to add.
limits src/main.stet
  may listen on ($HOST or 127.0.0.1):($PORT or 8080)
  may connect to $DATABASE_URL

  // One file says which rows a statement can reach. Plain SQL can reach any (stet doc POSTGRES).
  only src/access may use server/tables

  // A history is written only under its contract's lock.
  only src/storage may use db_group.update, src/access.Keeper.history_key

  // A route that read the clock itself could find that a history has since moved on to the next day.
  // So storage says what day it is. contracts only dates a new contract, and values one in a snapshot
  // that's already been taken.
  only src/contracts, src/storage may use src/calendar.today

  // A day that's worked out anywhere else could be another time zone's.
  only src/calendar, deps/server may use Clock.now

  only src/access may use members_sql.member_names, owned.owner_by_row_in
  only src/clients may use api_keys_sql.device_key_rights, api_keys_sql.list_device_keys, api_keys_sql.revoke_device_keys
  only src/clients, src/staff may use idempotency_sql.write
  only src/staff may use members.allowed_by_app
  nobody may use other opt-outs
