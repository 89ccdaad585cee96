// A client is an adviser's tool or an administration system. An admin gives it keys, with which it
// can ask for quotes and do nothing else. They work until they're revoked.
import error
import json { Json }
import sql { Row }
import server/account { Password }
import server/api_keys_sql
import server/auth
import server/db { Page, Tx }
import server/http { Created, Request, Response }
import server/idempotency_sql
import server/members
import server/owned
import server/row_ids { Id }
import server/verbs { Verbs }
import ./access { Admin, Clients, accounts }

pub fn add_routes(edit router: http.Router<Text>) {
  router.change("POST /clients", add_client)
  router.read("GET /clients", list_clients)
  router.with(members.slow, group => group.write("POST /clients/:id/keys", add_key))
  router.read_with_access("GET /clients/:id/keys", list_keys)
  router.change_after("DELETE /clients/:id/keys/:key_id", find_key, revoke_key)
}

type Name = Text where 1 <= it.char_count() <= 100

data NewClient is Json { name: Name }
data Client is Json, Row { id: Id<Clients>, name: Text }

fn add_client(admin: Admin, edit tx: Tx, new: NewClient) -> Created<Client> {
  Created(
    tx.execute_one<Client>("""
      insert into {access.clients(admin)} (name) values ({new.name})
      on conflict (name) do nothing returning *
      """)
      else fail error.conflict("That name is taken.", code: "taken")
  )
}

fn list_clients(admin: Admin, paging: owned.Wanted<500>) -> Page<Client> {
  db.page<Client>(access.clients(admin), "id", paging.page())
}

// The library knows each client as a device.
fn device_id(admin: Admin, edit tx: Tx, id: Int) -> Text {
  "{error.found(tx.find<Client>(access.clients(admin), id)).id.value}"
}

data NewKey is Json { label: Name, password: Password }

// A key outlasts the session that makes it, so this takes the admin's password too. The reply is
// the only place where the key is ever shown.
fn add_key(admin: Admin, request: Request, id: Int, new: NewKey) -> Response {
  caller = http.caller_of_staff(admin.staff)
  members.confirm_caller(request, caller, new.password, accounts)
  idempotency_sql.write(request, caller, tx => {
    rights = api_keys_sql.device_key_rights(device_id(admin, edit tx, id))
    token = auth.new_prefixed_token("quote_")
    options = api_keys_sql.Options { sessions: accounts.sessions() }
    key = api_keys_sql.add(edit tx, caller, new.label, token, options, rights)
    http.json(201, json.encode(key)).with_token("key", token)
  })
}

data KeyList is Json { items: List<api_keys_sql.Key> }

fn list_keys(admin: Admin, id: Int) -> KeyList {
  KeyList { items: api_keys_sql.list_device_keys(db.snapshot(tx => device_id(admin, edit tx, id))) }
}

data FoundKey { client_id: Int, key_id: Text }

// Revoking a key that isn't there is no error to the library, so this gives the 404. It comes
// before the change, since keys can't be listed inside a transaction.
fn find_key(admin: Admin, take _: http.CallKey, id: Int, key_id: Str) -> FoundKey {
  key = error.found(list_keys(admin, id).items.first_where(key => key.id == key_id))
  FoundKey { client_id: id, key_id: key.id }
}

// After a restore, an admin repeats this from the log, as README.md says. The library logs a
// member's removal itself.
fn revoke_key(admin: Admin, edit tx: Tx, found: FoundKey) {
  api_keys_sql.revoke_device_keys(edit tx, device_id(admin, edit tx, found.client_id), found.key_id)
  tx.log_after_commit("app: key {found.key_id} of client {found.client_id} was revoked")
}
