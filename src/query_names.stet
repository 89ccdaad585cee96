// The library skips the names in a query that a route doesn't read, so a date that's misspelled or
// misplaced would be taken for today.
import error
import url
import server/http

pub fn allow_only(request: http.Request, known: [Str]) {
  (_, query) = request.target().cut('?')
  for param in url.parse_query(query else "") {
    if not known.has(param.name) {
      unknown = error.bad_request("isn't a known field", code: "unknown_name")
      fail error.with_field(unknown, param.name)
    }
  }
}
