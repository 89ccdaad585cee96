// Who is calling, and which rows they may reach. A statement takes each table from one of these
// functions, and the library adds the contract's condition, so a handler can't forget it.

import error
import sql
import server/api_keys_sql
import server/auth
import server/db { Tx }
import server/db_group
import server/http { SignedIn, Staff }
import server/members
import server/members_sql
import server/owned
import server/rate
import server/row
import server/row_ids
import server/tables
import server/verbs

// ## Callers

pub const staff_role = 1
pub const admin_role = 2

pub const accounts = members_sql.Accounts { options: members.Options { lifetime: 12h } }

// A client's key signs in only on a route that lists the kind "device".
pub fn sign_in(request: http.SignInRequest) -> auth.SignIn<Text> {
  by_session = members_sql.identify_caller(request, accounts)
  if by_session is not :unknown { return by_session }
  api_keys_sql.by_api_key(request.bearer(), members_sql.account_of)
}

// Staff who may also say who else gets in.
pub check Admin { pub staff: Staff<Text> }

pub Admin is verbs.Caller<Text> {
  checks = ["admin"]
  role = admin_role
  fn admit(take by: Staff<Text>, _given: (), edit _tx: verbs.NoDatabase) -> Admin {
    Admin { staff: by }
  }
}

data InContract { id: Text }

// Staff, at the contract in the path. Nobody else can change its history.
pub check Keeper { pub readonly contract: Contract, pub readonly staff_id: Text }

pub Keeper is verbs.Caller<Text> {
  checks = ["staff"]
  fn admit(take by: Staff<Text>, given: InContract, edit tx: Tx) -> Keeper {
    Keeper { contract: find_contract(edit tx, given.id), staff_id: by.id }
  }
}

// A write locks its caller's session, so in one they can't have been removed.
pub fn Keeper.read_name(self, edit tx: Tx) -> Text {
  row.required(tx.one<Text>("select name from {members_sql.member_names()} where id = {@staff_id}"))
}

// Each new question loads a history, and pushes other quotes out of the cache.
const quotes_per_key = rate.Rate { name: "quotes", n: 6_000, per: 1m }

// Staff or a client, who may ask for quotes on the contract in the path.
pub check Asker { pub readonly contract: Contract }

pub Asker is verbs.Caller<Text> {
  checks = ["staff or key"]
  may_write = false

  fn enter(by: SignedIn<Text>, _request: http.Request) {
    if api_keys_sql.caller_key_id(by) is some(key_id) { rate.enforce(quotes_per_key, key_id) }
  }

  fn admit(take by: SignedIn<Text>, given: InContract, edit tx: Tx) -> Asker {
    if by.role < staff_role and api_keys_sql.caller_key_id(by) is none { fail error.forbidden() }
    Asker { contract: find_contract(edit tx, given.id) }
  }
}

// Contracts have no members, so whoever is let in at all may reach any of them.
fn find_contract(edit tx: Tx, id: Str) -> Contract {
  error.found(owned.owner_by_row_in(edit tx, Contracts.whole(), "id", id))
}

// ## Tables

// Each contract is a tenant, which owns its rows.
pub type OneContract {}
pub OneContract is auth.TenantKind { name = "contract" }
pub type Contract = owned.TenantOf<OneContract>

pub type Contracts {}

Contracts is tables.OfTenant {
  Tenant = OneContract
  name = "contract"
  tenant_column = "id"
}

pub Contracts is row_ids.Table {
  fn column() -> row_ids.Column { Contracts.whole().ids_in("id") }
}

pub type Deposits {}

Deposits is tables.OfTenant {
  Tenant = OneContract
  name = "deposit"
  tenant_column = "contract_id"
}

pub type Withdrawals {}

Withdrawals is tables.OfTenant {
  Tenant = OneContract
  name = "withdrawal"
  tenant_column = "contract_id"
}

pub type Valuations {}

Valuations is tables.OfTenant {
  Tenant = OneContract
  name = "valuation"
  tenant_column = "contract_id"
}

pub type Clients {}
Clients is tables.Shared { name = "client" }

pub Clients is row_ids.Table {
  Key = Int
  fn column() -> row_ids.Column { Clients.whole().ids_in("id") }
}

// Neither of these uses `for_staff`, since a write through that ends every contract's kept quotes.
pub fn clients(_admin: Admin) -> sql.Writable<Clients, sql.Everyone> { Clients.rows() }

pub fn add_contract(
  edit tx: Tx,
  _staff: Staff<Text>,
  columns: sql.New<Contracts, sql.Everyone>,
) -> Contract {
  Contracts.add_tenant(edit tx, columns)
}

pub fn terms(contract: Contract) -> sql.Rows<Contracts> { Contracts.readable(contract) }
pub fn deposits(contract: Contract) -> sql.Rows<Deposits> { Deposits.readable(contract) }
pub fn withdrawals(contract: Contract) -> sql.Rows<Withdrawals> { Withdrawals.readable(contract) }
pub fn valuations(contract: Contract) -> sql.Rows<Valuations> { Valuations.readable(contract) }

// This is the only way to write a contract's history, so every change takes the contract's lock.
pub fn Keeper.history_key(self) -> db_group.Key {
  db_group.owned_tables(Contracts.writable(@contract))
    .with_table(Deposits.writable(@contract))
    .with_table(Withdrawals.writable(@contract))
    .with_table(Valuations.writable(@contract))
    .key([])
}
