// Records a change to a history once, whichever member of staff retries it. The library would
// give each caller their own idempotency keys, so these routes are added with `key: :ignored`.
import error
import json { Json }
import server/db { Tx }
import server/http { Request, Response }
import server/repeats { SavedResponse }

const all_staff: Text = "staff"

// Calls `record`, and replies 201 with its result. If the request's key has been used in the last
// day, it gives the first reply instead, or 409 if that was for another path or another `sent`.
pub fn once<Sent: Json, Recorded: Json>(
  edit tx: Tx,
  request: Request,
  sent: Sent,
  record: fn(edit Tx) -> Recorded fails error.Error,
) -> Response {
  key = shared_key(request, sent) else return http.json(201, json.encode(record(edit tx)))
  match tx.claim_key(key) {
    :first | :lapsed => {}
    :same(kept) => return json.decode<SavedResponse>(kept.text()).replay()
    :different(refusal) => fail refusal
    :running => fail repeats.still_running()
    :unsettled => fail repeats.unsettled()
  }

  response = http.json(201, json.encode(record(edit tx)))
  tx.remember(json.encode(SavedResponse.of(response)))
  response
}

fn shared_key<Sent: Json>(request: Request, sent: Sent) -> repeats.Key? {
  text = try (request.header("idempotency-key") catch _ { fail odd_key() })
  if text.is_empty() { fail odd_key() }
  repeats.key(request, whose: all_staff, text, compared: sent, lifetime: 24h)
}

// This is what the library answers on the other routes.
fn odd_key() -> error.Error {
  refusal = error.bad_request("must be sent once, and can't be empty", code: "odd_key")
  error.with_field(refusal, "idempotency-key")
}
