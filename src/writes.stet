// The kind of route that every write is. It's `router.change`, except that it refuses a request
// with a query, or with a body that its handler wouldn't read. Either may be asking for a trial.
import error
import json { Json }
import type_parts
import server/db { Tx }
import server/http { Input }
import server/marks
import server/repeats
import server/row_ids
import server/verbs { Caller, Outcome }
import ./access { Login }

// W is the handler's first parameter, and `..A` stands for those that are read from the request.
pub fn add<W: Caller<Login>, A: record of Input, O: row_ids.Searchable + Outcome of db.Recorded>(
  edit router: http.Router<Login>,
  route: Route<W, A>,
  handler: pure fn(W, edit Tx, ..A) -> O fails error.Error allowing marks.InTx,
  key: repeats.Use = :optional,
) {
  from handler

  use = router.use_of_keys<O>(key)
  router.writes(route.planned, call => run<W, A, O>(call, use, handler))
}

// Answers one call of a write, for `add` and for the one route that turns.stet adds.
pub fn run<W: Caller<Login>, A: record of Input, O: row_ids.Searchable + Outcome of db.Recorded>(
  call: http.Call<W.By>,
  use: repeats.Use,
  handler: pure fn(W, edit Tx, ..A) -> O fails error.Error allowing marks.InTx,
) -> http.Response {
  W.enter(call.verified(), call.request)
  key = repeats.key_sent(call, use)
  verbs.change_once<http.Router<Login>, W, A, O, error.Error>(call, key, use, (caller, tx) => {
    refuse_query(call.request)
    if not takes_body<A> { refuse_body(call.sent().body()) }
    handler(caller, edit tx, ..call.inputs<A>())
  })
}

fn refuse_query(request: http.Request) {
  (_, query) = request.target().cut('?')
  if query is some(text) and text.split('&').any(parameter => not parameter.is_empty()) {
    fail error.bad_request("A write takes no query parameters.")
  }
}

const takes_body<A: record of Input>: Bool = {
  var is_found = false
  for part<F> in A {
    if F.source is :body { is_found = true }
  }

  is_found
}

data NoFields is Json {}

fn refuse_body(body: [u8]) {
  if body.is_empty() { return }
  _ = json.decode_strict<NoFields>(body) catch _ {
    fail error.bad_request("This write takes no body.")
  }
}

// A method and a path, as in "POST /titles/:id/merge". It doesn't compile unless each `:name` is
// read.
pub type Route<W: Caller<Login>, A> { pub readonly planned: read http.Planned<http.Writes, W.By> }

pub Route<W: Caller<Login>, A: record of Input> is FromLiteral<()> {
  fn plan(pieces: [Str], _known: [type_parts.Nothing?]) -> http.Planned<http.Writes, W.By>
      fails type_parts.Refused {
    http.plan<http.Writes, Login, W.By>(
      pieces[0],
      W.checks,
      http.taken_by<A>,
      http.taken_by<W.Given>,
      W.role,
    )
  }

  fn fill(plan: http.Planned<http.Writes, W.By>, .._holes: ()) -> Route<W, A> {
    Route { planned: plan }
  }
}
