// The routes by which staff keep contracts.
import error
import format
import json { Json }
import sql { Row }
import time { Date }
import server/db { Tx }
import server/http { Created, Staff }
import server/row
import server/row_ids { Id }
import server/verbs { Verbs }
import ./access { Contract, Contracts, Keeper }
import ./calendar
import ./money { Money, Rate }
import ./refusals
import ./schedules { Schedule }
import ./storage

// These two are added apart, since main gives them different limits.
pub fn add_creating_route(edit router: http.Router<Text>) {
  router.change("POST /contracts", add_contract)
}

pub fn add_showing_route(edit router: http.Router<Text>) {
  router.query("GET /contracts/:id", show_contract)
}

// The administrator's own contract number, which has to fit in a path as it is.
type ContractNumber = Text
  where 1 <= it.size <= 64 and it.bytes.all(c => c.is_letter() or c.is_digit() or c is '-' | '_'),
    "must be 1 to 64 letters, digits, hyphens or underscores"

data NewContract is Json {
  id: ContractNumber,
  issued_on: Date,
  free_rate: Rate,
  schedule: Schedule,
}

data ShownTerms is Json, Row {
  id: Id<Contracts>,
  issued_on: Date,
  free_rate: Rate,
  schedule: json.AsText<Schedule>,
}

data Standing {
  terms: format.Flat<ShownTerms>,
  account_value: Money,
  valued_on: Date?,
  needs_valuation: Bool,
  surrendered_on: Date?,
}

Standing is Json { writes_null = true }

fn add_contract(staff: Staff<Text>, edit tx: Tx, new: NewContract) -> Created<Standing> {
  if new.issued_on > calendar.today() { fail refusals.to_error(:in_future) }

  added = access.add_contract(edit tx, staff, """
    id = {new.id}, issued_on = {new.issued_on}, free_rate = {new.free_rate},
    schedule = {json.AsText(new.schedule)}
    """) catch error.Error { status: 409, .. } {
    fail error.conflict("That contract number is taken.", code: "taken")
  }

  Created(read_contract(edit tx, added))
}

fn show_contract(keeper: Keeper, edit tx: Tx) -> Standing {
  read_contract(edit tx, keeper.contract)
}

fn read_contract(edit tx: Tx, contract: Contract) -> Standing {
  found = row.required(tx.one<ShownTerms>("select * from {access.terms(contract)}"))
  stored = storage.load(edit tx, contract)
  surrendered_on = stored.surrendered_on()

  // A closed contract is empty even if a move to an earlier zone has put today before its
  // surrender.
  day = surrendered_on else calendar.today()
  value = stored.account_value(day)
  Standing {
    terms: format.Flat(found),
    account_value: value.amount,
    valued_on: value.valued_on,
    needs_valuation: stored.needs_valuation(day),
    surrendered_on,
  }
}
