// The library ignores a query parameter that no input reads, so a mistyped one would silently widen
// a search. Each search, sheet and list says which ones it takes.
import error
import url
import server/http { Request }

// Fails with a 400 that names the request's first parameter that isn't one of `names`.
pub fn allow_only(request: Request, names: [Str]) {
  (_, query) = request.target().cut('?')
  for sent in url.parse_query(query else "") {
    if not names.has(sent.name) {
      fail error.with_field(error.bad_request("this route doesn't take that parameter"), sent.name)
    }
  }
}
