// The routes by which staff record and list a contract's withdrawals, including its surrender.
import error
import format
import json { Json }
import sql { Row }
import time { Date }
import server/db { Page, Tx }
import server/http { Later, Request, Response }
import server/owned
import server/verbs { Verbs }
import ./access { Keeper }
import ./change_log
import ./change_requests
import ./history { Wanted, Withdrawal }
import ./money { Amount, Money }
import ./retries
import ./storage { Outcome }

pub fn add_routes(edit router: http.Router<Text>) {
  router.change("POST /contracts/:id/withdrawals", add_withdrawal, key: :ignored)
  router.change("POST /contracts/:id/surrender", surrender, key: :ignored)
  router.query("GET /contracts/:id/withdrawals", list_withdrawals)
}

data NewWithdrawal is Json { gross: Amount, taken_on: Date? = none }
data Listed is Json, Row { number: Int, withdrawal: format.Flat<Withdrawal> }

fn add_withdrawal(
  keeper: Keeper,
  edit tx: Tx,
  request: Request,
  body: Later<NewWithdrawal>,
) -> Response {
  new = change_requests.read(request, body)
  retries.once(edit tx, request, new, same => {
    record(edit same, keeper, :partial(new.gross), new.taken_on)
  })
}

// `gross` is optional twice over, to tell the two ways of not giving one apart. It's none if it was
// left out, and `some(none)` if it was null.
data NewSurrender is Json { gross: Money?? = none, taken_on: Date? = none }

// A null isn't taken for no gross, or a tool that failed to fill it in would lose the check.
fn NewSurrender.agreed_gross(self) -> Money? {
  sent = try @gross
  error.check_field("gross", sent, "can't be null")
}

fn surrender(
  keeper: Keeper,
  edit tx: Tx,
  request: Request,
  raw: http.Body,
  body: Later<NewSurrender>,
) -> Response {
  new = change_requests.read_optional(request, raw, body, if_empty: NewSurrender {})
  agreed = new.agreed_gross()
  retries.once(edit tx, request, new, same => {
    record(edit same, keeper, :surrender, new.taken_on, agreed)
  })
}

// It's priced under the contract's lock, and never from a kept quote.
fn record(
  edit tx: Tx,
  keeper: Keeper,
  wanted: Wanted,
  taken_on: Date?,
  agreed: Money? = none,
) -> Listed {
  kind: change_log.Kind = if wanted is :surrender { :surrender } else { :withdrawal }
  (number, saved) = storage.update(edit tx, keeper, kind, (stored, today) => {
    Outcome { number: stored.withdraw(wanted, taken_on else today, today, agreed) }
  })

  Listed { number, withdrawal: format.Flat(saved.withdrawals[number]) }
}

fn list_withdrawals(keeper: Keeper, edit tx: Tx, paging: owned.Wanted<500>) -> Page<Listed> {
  tx.page<Listed>(access.withdrawals(keeper.contract), "number", paging.page())
}
