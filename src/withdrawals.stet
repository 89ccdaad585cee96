// The routes by which staff record and list a contract's withdrawals.
import format
import json { Json }
import sql { Row }
import time { Date }
import server/db { Page, Tx }
import server/http { Later, Request, Response }
import server/owned
import server/verbs { Verbs }
import ./access { Keeper }
import ./history { Withdrawal }
import ./money { Amount }
import ./query_names
import ./retries
import ./storage

pub fn add_routes(edit router: http.Router<Text>) {
  router.change("POST /contracts/:id/withdrawals", add_withdrawal, key: :ignored)
  router.query("GET /contracts/:id/withdrawals", list_withdrawals)
}

data NewWithdrawal is Json { gross: Amount, taken_on: Date? = none }
data Listed is Json, Row { number: Int, withdrawal: format.Flat<Withdrawal> }

// It's priced under the contract's lock, and never from a kept quote.
fn add_withdrawal(
  keeper: Keeper,
  edit tx: Tx,
  request: Request,
  body: Later<NewWithdrawal>,
) -> Response {
  query_names.allow_only(request, [])
  new = body.read()
  retries.once(edit tx, request, new, same => {
    (number, saved) = storage.update(edit same, keeper, (stored, today) => {
      stored.withdraw(new.gross, new.taken_on else today, today)
    })

    Listed { number, withdrawal: format.Flat(saved.withdrawals[number]) }
  })
}

fn list_withdrawals(keeper: Keeper, edit tx: Tx, paging: owned.Wanted<500>) -> Page<Listed> {
  tx.page<Listed>(access.withdrawals(keeper.contract), "number", paging.page())
}
