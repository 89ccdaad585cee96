// The routes by which staff record, void and list a contract's deposits.
import format
import json { Json }
import sql { Row }
import time { Date }
import server/db { Page, Tx }
import server/http { Later, Request, Response }
import server/owned
import server/verbs { Verbs }
import ./access { Keeper }
import ./change_requests
import ./history { Deposit }
import ./money { Amount }
import ./retries
import ./schedules { Schedule }
import ./storage { Outcome }

pub fn add_routes(edit router: http.Router<Text>) {
  router.change("POST /contracts/:id/deposits", add_deposit, key: :ignored)
  router.change("POST /contracts/:id/deposits/:number/void", void_deposit, key: :ignored)
  router.query("GET /contracts/:id/deposits", list_deposits)
}

data NewDeposit is Json { amount: Amount, paid_on: Date? = none, schedule: Schedule? = none }

fn add_deposit(keeper: Keeper, edit tx: Tx, request: Request, body: Later<NewDeposit>) -> Response {
  new = change_requests.read(request, body)
  retries.once(edit tx, request, new, same => {
    (number, saved) = storage.update(edit same, keeper, :deposit, (stored, today) => {
      Outcome { number: stored.deposit(new.amount, new.paid_on else today, new.schedule, today) }
    })

    Listed { number, deposit: format.Flat(saved.deposits[number]) }
  })
}

data NoFields is Json {}

// A repeat changes nothing, so this needs no idempotency key.
fn void_deposit(
  keeper: Keeper,
  edit tx: Tx,
  number: Int,
  request: Request,
  raw: http.Body,
  body: Later<NoFields>,
) -> Response {
  _ = change_requests.read_optional(request, raw, body, if_empty: NoFields {})
  (_, saved) = storage.update(edit tx, keeper, :void, (stored, _) => {
    is_repeat = stored.deposits.get(number) is some(deposit) and deposit.voided
    Outcome { number: stored.void(number), is_repeat }
  })

  http.json(200, json.encode(Listed { number, deposit: format.Flat(saved.deposits[number]) }))
}

data Listed is Json, Row { number: Int, deposit: format.Flat<Deposit> }

fn list_deposits(keeper: Keeper, edit tx: Tx, paging: owned.Wanted<500>) -> Page<Listed> {
  tx.page<Listed>(access.deposits(keeper.contract), "number", paging.page())
}
