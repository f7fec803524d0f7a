// Inputs for the routes where a parameter that's ignored could erase a play, or get the fills for
// another question. They're read before a handler runs, or its idempotency key is looked up.
import error
import format
import url
import server/http

// A query that has only Q's parameters, and none that's empty. By itself, the library would ignore
// the others, and take an empty one as left out.
pub type Exact<Q> { pub readonly query: Q }

pub Exact<Q: http.Query + Owned + http.Input> is http.Input {
  source = :query

  fn read(request: http.Request, _name: Str) -> Exact<Q> {
    for parameter in url.parse_query(request.target().cut('?').1 else "") {
      if not names_of<Q>.has(parameter.name) { fail refusal(parameter, "isn't a known parameter") }
      if parameter.value.is_empty() { fail refusal(parameter, "can't be empty") }
    }

    Exact { query: request.any_sent().read<Q>() }
  }
}

const names_of<Q: http.Query>: List<Str> = format.names_of<Q, http.InQuery>()

fn refusal(parameter: url.Param, take reason: error.Sentence) -> error.Error {
  error.with_field(error.bad_request(reason), parameter.name)
}

pub data NoParameters is http.Query {}

pub type NoBody {}

pub NoBody is http.Input {
  source = :request

  fn read(request: http.Request, _name: Str) -> NoBody {
    error.check(
      request.any_sent().body().is_empty(),
      "this takes no body, so put its parameters in the query",
    )
    NoBody {}
  }
}
