// Waiting for the depot doesn't cost a reader their turn (rule 1 in NOTES.md).
//
// A hold's place is settled when it's saved, and those that wait for the database get through in
// any order. So on each server, a new hold goes through these steps:
//
// 1. `sign_in` gives it a ticket with the time that it arrived. That's done before its caller is
//    looked up, since the lookup can wait for the database too.
// 2. The ticket goes to the route in the caller's Login, which is all that sign-in can pass on.
// 3. The route waits for any hold that came well before this one, and only then saves it. Holds
//    that come close together don't wait for each other.
import error
import tasks
import server/auth
import server/db { Tx }
import server/http { Input }
import server/marks
import server/row_ids
import server/verbs { Outcome }
import ./access { Librarian, Login }
import ./writes

// README.md promises a second. The rest allows for a busy core that's late to see a request.
const overlap = 250ms

// How long a ticket is kept between sign-in and its route. A request that's refused or dropped
// there never comes for it.
const grace = 1s

// ## A hold's way from sign-in to being saved

// Signs any request in by `identify`, and gives that a ticket if the request is a new hold.
pub fn sign_in(
  request: http.SignInRequest,
  identify: fn(Ticket?) -> auth.SignIn<Login>,
) -> auth.SignIn<Login> {
  head = request.without_body()
  if not is_new_hold(head.method, head.path) { return identify(none) }

  // A hold hasn't arrived until its body has, or a slow sender would keep everyone waiting. Here
  // :down is no outage. It's how the server library is told to read the body and ask again.
  if request.with_body() is none { return :down }

  ticket = Arrivals.issue(Clock.monotonic())
  presence = enter(ticket)
  found = identify(ticket)

  // A caller who's known keeps their place in the queue on the way to the route.
  if found is :known(_) {
    presence.cancel_cleanup()
    now = Clock.monotonic()
    Arrivals.keep(ticket, now + grace, now)
  }

  found
}

// The server library doesn't tell sign-in which route a request is for, so this goes by the path.
fn is_new_hold(method: Str, path: Str) -> Bool { method == "POST" and path.ends_with("/holds") }

// Adds the route that places a hold. It's like `writes.add`, except that it waits for its turn.
pub fn add_hold_route<A: record of Input, O: row_ids.Searchable + Outcome of db.Recorded>(
  edit router: http.Router<Login>,
  place_hold: pure fn(Librarian, edit Tx, ..A) -> O fails error.Error allowing marks.InTx,
) {
  from place_hold

  // The route can't be renamed to one that sign-in gives no ticket.
  claim before http.Router.adds(_, added, _) {
    added.text.cut(' ') is (method, some(path)) and is_new_hold(method, path)
  }

  route: writes.Route<Librarian, A> = "POST /titles/:id/holds"
  use = router.use_of_keys<O>(:optional)

  // This is the usual time limit. Stating it gives the route request slots of its own, so that
  // holds which wait can't use up the other routes'.
  router.with(http.Options { time_limit: 30s }, group => group.writes(route.planned, call => {
    ticket = call.by.id.ticket else fail error.other("sign-in gave this write no ticket")
    in_turn(ticket, () => writes.run<Librarian, A, O>(call, use, place_hold))
  }))
}

// Calls `save` once every hold that came well before this one has finished. It waits outside
// the transaction, so that it has no connection or lock that they need.
fn in_turn<R, E>(ticket: Ticket, save: fn() -> R fails E) -> R fails E | error.Error {
  _presence = enter(ticket)
  while Arrivals.has_any_from(ticket.arrived_at - overlap, Clock.monotonic()) {
    if tasks.sleep(10ms) is not :woke { fail error.unavailable("a hold's turn didn't come") }
  }

  save()
}

// ## The queue

pub type Ticket { number: Int, arrived_at: MonotonicTime }

type Entry { arrived_at: MonotonicTime, lapses_at: MonotonicTime }

// The holds that have reached this server and aren't finished, by their tickets' numbers.
pub type Queue { issued: Int = 0, entries: Map<Int, Entry> = Map() }

pub fn Queue.new() -> Queue { Queue {} }

// Every request shares this, and it has only times, with nothing about whose a hold is.
pub locked port Arrivals = Queue { issue, keep, remove, has_any_from }

fn Queue.issue(edit self, now: MonotonicTime) -> Ticket {
  @issued += 1
  Ticket { number: @issued, arrived_at: now }
}

fn Queue.keep(edit self, ticket: Ticket, until: MonotonicTime, now: MonotonicTime) {
  @entries[ticket.number] = Entry { arrived_at: ticket.arrived_at, lapses_at: until }
  @entries.retain((_, entry) => entry.lapses_at > now)
}

fn Queue.remove(edit self, ticket: Ticket) { _ = @entries.swap_remove(ticket.number) }

// True if a hold that arrived at `time` or earlier is still here.
fn Queue.has_any_from(self, time: MonotonicTime, now: MonotonicTime) -> Bool {
  @entries.any((_, entry) => entry.arrived_at <= time and entry.lapses_at > now)
}

// Keeps a ticket in the queue until this is dropped, however its request ends.
unique type Presence { ticket: Ticket } cleanup Arrivals.remove(ticket)

fn enter(ticket: Ticket) -> Presence {
  presence = Presence { ticket }
  Arrivals.keep(ticket, MonotonicTime.distant_future(), Clock.monotonic())
  presence
}
