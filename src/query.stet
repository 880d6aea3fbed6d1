// The check on a query's names, for the routes that work out an answer from a hall.
import error
import url
import server/http { Request }

// Fails at the first name that isn't known. The router would ignore it, and the reply would then
// answer a different question than the one that was meant.
pub fn check_query_names(request: Request, known: [Str]) {
  (_, query) = request.target().cut('?')
  for param in url.parse_query(query else return) {
    if not known.has(param.name) {
      refusal = error.bad_request("this route's query has no such name", code: "unknown_name")
      fail error.with_field(refusal, param.name)
    }
  }
}
