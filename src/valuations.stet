// The routes by which staff record and list what a contract was worth.
import json { Json }
import sql { Row }
import time { Date }
import server/db { Page, Tx }
import server/http { Later, Request, Response }
import server/owned
import server/verbs { Verbs }
import ./access { Keeper }
import ./change_requests
import ./money { Value }
import ./retries
import ./storage { Outcome }

pub fn add_routes(edit router: http.Router<Text>) {
  router.change("POST /contracts/:id/valuations", add_valuation, key: :ignored)
  router.query("GET /contracts/:id/valuations", list_valuations)
}

data NewValuation is Json { value: Value, valued_on: Date? = none }
data Listed is Json, Row { number: Int, valued_on: Date, value: Value }

fn add_valuation(
  keeper: Keeper,
  edit tx: Tx,
  request: Request,
  body: Later<NewValuation>,
) -> Response {
  new = change_requests.read(request, body)
  retries.once(edit tx, request, new, same => {
    (number, saved) = storage.update(edit same, keeper, :valuation, (stored, today) => {
      Outcome { number: stored.revalue(new.value, new.valued_on else today, today) }
    })

    added = saved.valuations[number]
    Listed { number, valued_on: added.valued_on, value: added.value }
  })
}

fn list_valuations(keeper: Keeper, edit tx: Tx, paging: owned.Wanted<500>) -> Page<Listed> {
  tx.page<Listed>(access.valuations(keeper.contract), "number", paging.page())
}
