// Who is calling, and which rows they may reach. A statement takes each table from one of these
// functions, and the library adds the contract's condition, so a handler can't forget it.

import keys
import sql
import server/auth
import server/http { Staff }
import server/row_ids
import server/tables

// ## Callers

pub const staff_role = 1

pub fn sign_in(request: http.SignInRequest, admin_token: keys.Key) -> auth.SignIn<Text> {
  proof = auth.verify_key("ADMIN_TOKEN", request.bearer(), admin_token) catch e {
    return auth.key_unavailable(e)
  }

  auth.by_proof_lookup(proof, _ => :found("admin", staff_role))
}

// ## Tables

// Each contract is a tenant, which owns its rows.
pub type OneContract {}
pub OneContract is auth.TenantKind { name = "contract" }

pub type Contracts {}

Contracts is tables.OfTenant {
  Tenant = OneContract
  name = "contract"
  tenant_column = "id"
}

pub Contracts is row_ids.Table {
  fn column() -> row_ids.Column { Contracts.whole().ids_in("id") }
}

pub fn contracts_for_staff(staff: Staff<Text>) -> sql.Writable<Contracts, sql.Everyone> {
  Contracts.whole().for_staff(staff)
}
