// Refuses a query parameter or a body that a route doesn't take. The library would ignore those, so
// a caller would get something other than what they asked for. Every handler takes one of these
// three inputs, after the path's values and before any other.
import error
import format
import json
import url
import server/db
import server/http
import server/owned

// For a route that reads nothing but its path.
pub data PathOnly {}

pub PathOnly is http.Input {
  source = :request
  fn read(request: http.Request, _name: Str) -> PathOnly {
    check_query(request, allowed: [])
    check_no_body(request)
    PathOnly {}
  }
}

// For a route that reads a body, whose own type refuses an unknown field.
pub data BodyOnly {}

pub BodyOnly is http.Input {
  source = :request
  fn read(request: http.Request, _name: Str) -> BodyOnly {
    check_query(request, allowed: [])
    BodyOnly {}
  }
}

// A list's `after` and `limit`, from the query string.
type Paging = owned.Wanted<1000>

// For a list. It reads the filter F and the paging from the query, which may have nothing else.
pub data ListQuery<F> { filter: F, paging: Paging }
pub data NoFilter is http.Query {}

const parameters<Q: http.Query>: List<Str> = format.names_of<Q, http.InQuery>()

pub ListQuery<F: http.Query + http.Input> is http.Input {
  source = :request
  fn read(request: http.Request, _name: Str) -> ListQuery<F> {
    check_query(request, allowed: parameters<F> + parameters<Paging>)
    check_no_body(request)
    sent = request.any_sent()
    ListQuery<F> { filter: sent.read<F>(), paging: sent.read<Paging>() }
  }
}

pub fn ListQuery.page(self) -> db.PageRequest { @paging.page() }

fn check_query(request: http.Request, allowed: [Str]) {
  (_, query) = request.target().cut('?')
  check_names(url.parse_query(query else return).map(param => param.name), allowed)
}

// An empty object counts as no body. It isn't read as a record with no fields, since the library
// lets any record have a `stet_version`.
fn check_no_body(request: http.Request) {
  sent = request.any_sent()
  if sent.body().is_empty() { return }
  check_names(sent.read<Map<Text, json.RawJson>>().keys(), allowed: [])
}

fn check_names(names: [Text], allowed: [Str]) {
  for name in names {
    _ = error.check_field(name, allowed.find(name), "isn't something that this route takes")
  }
}
