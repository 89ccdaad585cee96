// Reads the request for a change to a history. No change takes a query, and a name in one is
// reported ahead of anything that's wrong with the body.
import server/http { Input, Later, Request }
import ./query_names

pub fn read<Sent: Input>(request: Request, body: Later<Sent>) -> Sent {
  query_names.allow_only(request, [])
  body.read()
}

// This is for a body with no required field, which may be empty. It's then taken for `if_empty`.
pub fn read_optional<Sent: Input>(
  request: Request,
  raw: http.Body,
  body: Later<Sent>,
  take if_empty: Sent,
) -> Sent {
  query_names.allow_only(request, [])
  if raw.bytes.is_empty() { if_empty } else { body.read() }
}
