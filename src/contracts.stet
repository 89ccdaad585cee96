// The routes by which staff keep contracts.
import error
import json { Json }
import sql { Row }
import time { Date }
import server/db { Tx }
import server/http { Created, Staff }
import server/row
import server/row_ids { Id }
import server/verbs { Verbs }
import ./access { Contracts, Keeper }
import ./calendar
import ./money { Rate }
import ./refusals
import ./schedules { Schedule }

pub fn add_routes(edit router: http.Router<Text>) {
  router.change("POST /contracts", add_contract)
  router.query("GET /contracts/:id", show_contract)
}

// The administrator's own contract number, which has to fit in a path as it is.
type ContractNumber = Text
  where 1 <= it.size <= 64 and it.bytes.all(c => c.is_letter() or c.is_digit() or c is '-' | '_'),
    "must be 1 to 64 letters, digits, hyphens or underscores"

data NewContract is Json {
  id: ContractNumber,
  issued_on: Date,
  free_rate: Rate,
  schedule: Schedule,
}

data Contract is Json, Row {
  id: Id<Contracts>,
  issued_on: Date,
  free_rate: Rate,
  schedule: json.AsText<Schedule>,
}

fn add_contract(staff: Staff<Text>, edit tx: Tx, new: NewContract) -> Created<Contract> {
  if new.issued_on > calendar.today() { fail refusals.to_error(:in_future) }

  added = access.add_contract(edit tx, staff, """
    id = {new.id}, issued_on = {new.issued_on}, free_rate = {new.free_rate},
    schedule = {json.AsText(new.schedule)}
    """) catch error.Error { status: 409, .. } {
    fail error.conflict("That contract number is taken.", code: "taken")
  }

  Created(read_contract(edit tx, added))
}

fn show_contract(keeper: Keeper, edit tx: Tx) -> Contract {
  read_contract(edit tx, keeper.contract)
}

fn read_contract(edit tx: Tx, contract: access.Contract) -> Contract {
  row.required(tx.one<Contract>("select * from {access.terms(contract)}"))
}
