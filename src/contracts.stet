// The routes by which staff keep contracts.
import error
import json { Json }
import sql { Row }
import time { Date }
import server/db { Tx }
import server/http { Created, Staff }
import server/row_ids { Id }
import server/verbs { Verbs }
import ./access { Contracts }
import ./money { Rate }
import ./schedules { Schedule }

pub fn add_routes(edit router: http.Router<Text>) { router.change("POST /contracts", add_contract) }

// The administrator's own contract number, which has to fit in a path as it is.
type ContractNumber = Text
  where 1 <= it.size <= 64 and it.bytes.all(c => c.is_letter() or c.is_digit() or c is '-' | '_'),
    "must be 1 to 64 letters, digits, hyphens or underscores"

data NewContract is Json {
  id: ContractNumber,
  issued_on: Date,
  free_rate: Rate,
  schedule: Schedule,
}

data Contract is Json, Row {
  id: Id<Contracts>,
  issued_on: Date,
  free_rate: Rate,
  schedule: Schedule,
}

fn add_contract(staff: Staff<Text>, edit tx: Tx, new: NewContract) -> Created<Contract> {
  if new.issued_on > time.date(Clock.now()) {
    fail error.new(422, "A contract can't be issued in the future.", code: "in_future")
  }

  Created(
    tx.execute_one<Contract>("""
      insert into {access.contracts_for_staff(staff)} (id, issued_on, free_rate, schedule)
      values ({new.id}, {new.issued_on}, {new.free_rate}, {new.schedule}::numeric[])
      on conflict (id) do nothing returning *
      """)
      else fail error.conflict("That contract number is taken.", code: "taken")
  )
}
