// Serves quotes, and keeps each until its contract changes.
import json { Json }
import time { Date }
import server/cached
import server/db { Tx }
import server/http
import server/verbs { Verbs }
import ./access { Asker, Contract }
import ./history { Quote, Wanted }
import ./money { Amount }
import ./query_names
import ./refusals
import ./storage

pub fn add_routes(edit router: http.Router<Text>) {
  // "_" is a staff session, and "device" is a client's key.
  router.with(http.Options { caller_kinds: ["_", "device"] }, group => {
    group.read("GET /contracts/:id/quote", show_quote)
    group.read("GET /contracts/:id/surrender-quote", show_surrender_quote)
  })
}

// A quote depends on the day, so that's part of what it's kept under.
data Proposal is Json { wanted: Wanted, on: Date }

// main calls `track_changes`, so the transaction that writes a contract's rows also ends its kept
// quotes, in every copy of the server.
Proposal is cached.Question<Contract> {
  name = "quotes"
  ttl = forever

  fn answer(self, contract: Contract, edit tx: Tx) -> Quote {
    stored = storage.load(edit tx, contract)
    stored.quote(@wanted, @on) catch refusal { fail refusals.to_error(refusal) }
  }
}

// Without `null_is_none = false`, an empty `on` would be taken for today.
data Asked { gross: Amount, on: Date? = none }
Asked is http.Query { null_is_none = false }

fn show_quote(asker: Asker, request: http.Request, query: http.Later<Asked>) -> Quote {
  claim if succeeds {
    last storage.read_current<Quote> returned checked and checked == result
  }

  query_names.allow_only(request, ["gross", "on"])
  asked = query.read()
  current_quote(asker, :partial(asked.gross), asked.on)
}

data AskedDay { on: Date? = none }
AskedDay is http.Query { null_is_none = false }

fn show_surrender_quote(asker: Asker, request: http.Request, query: http.Later<AskedDay>) -> Quote {
  claim if succeeds {
    last storage.read_current<Quote> returned checked and checked == result
  }

  query_names.allow_only(request, ["on"])
  current_quote(asker, :surrender, query.read().on)
}

fn current_quote(asker: Asker, wanted: Wanted, on: Date?) -> Quote {
  storage.read_current(asker.contract, today => {
    proposal = Proposal { wanted, on: on else today }
    db.snapshot(tx => cached.get(edit tx, asker.contract, proposal))
  })
}
