// Who is calling, and which rows they may reach. A statement takes each table from one of these
// functions, and the library adds the contract's condition, so a handler can't forget it.

import sql
import server/auth
import server/http { Staff }
import server/members
import server/members_sql
import server/row_ids
import server/tables
import server/verbs

// ## Callers

pub const staff_role = 1
pub const admin_role = 2

pub const accounts = members_sql.Accounts { options: members.Options { lifetime: 12h } }

pub fn sign_in(request: http.SignInRequest) -> auth.SignIn<Text> {
  members_sql.identify_caller(request, accounts)
}

// Staff who may also say who else gets in.
pub check Admin { pub staff: Staff<Text> }

pub Admin is verbs.Caller<Text> {
  checks = ["admin"]
  role = admin_role
  fn admit(take by: Staff<Text>, _given: (), edit _tx: verbs.NoDatabase) -> Admin {
    Admin { staff: by }
  }
}

// ## Tables

// Each contract is a tenant, which owns its rows.
pub type OneContract {}
pub OneContract is auth.TenantKind { name = "contract" }

pub type Contracts {}

Contracts is tables.OfTenant {
  Tenant = OneContract
  name = "contract"
  tenant_column = "id"
}

pub Contracts is row_ids.Table {
  fn column() -> row_ids.Column { Contracts.whole().ids_in("id") }
}

pub fn contracts_for_staff(staff: Staff<Text>) -> sql.Writable<Contracts, sql.Everyone> {
  Contracts.whole().for_staff(staff)
}
