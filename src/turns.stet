// Has new holds take turns on one server. A hold's place is settled when it's saved, and those that
// wait for the database get through in any order. So each first waits here for any that came well
// before it. Holds that come close together don't wait for each other.
import error
import tasks
import server/auth

// README.md promises a second. The rest allows for a busy core that's late to see a request.
const overlap = 250ms

// How long a ticket is kept between sign-in and its route. A request that's refused or dropped
// there never comes for it.
const grace = 1s

pub type Ticket { number: Int, arrived_at: MonotonicTime }

type Entry { arrived_at: MonotonicTime, lapses_at: MonotonicTime }

// The holds that have reached this server and aren't finished, by their tickets' numbers.
pub type Queue { issued: Int = 0, entries: Map<Int, Entry> = Map() }

pub fn Queue.new() -> Queue { Queue {} }

// Every request shares this, and it has only times, with nothing about whose a hold is.
pub locked port Arrivals = Queue { issue, keep, remove, has_any_from }

fn Queue.issue(edit self, now: MonotonicTime) -> Ticket {
  @issued += 1
  Ticket { number: @issued, arrived_at: now }
}

fn Queue.keep(edit self, ticket: Ticket, until: MonotonicTime, now: MonotonicTime) {
  @entries[ticket.number] = Entry { arrived_at: ticket.arrived_at, lapses_at: until }
  @entries.retain((_, entry) => entry.lapses_at > now)
}

fn Queue.remove(edit self, ticket: Ticket) { _ = @entries.swap_remove(ticket.number) }

// True if a hold that arrived at `time` or earlier is still here.
fn Queue.has_any_from(self, time: MonotonicTime, now: MonotonicTime) -> Bool {
  @entries.any((_, entry) => entry.arrived_at <= time and entry.lapses_at > now)
}

// Keeps a ticket in the queue until this is dropped, however its request ends.
unique type Presence { ticket: Ticket } cleanup Arrivals.remove(ticket)

fn enter(ticket: Ticket) -> Presence {
  presence = Presence { ticket }
  Arrivals.keep(ticket, MonotonicTime.distant_future(), Clock.monotonic())
  presence
}

// Gives a hold its ticket before its caller is looked up, since that can wait for the database too.
pub fn arrive<C>(sign_in: fn(Ticket) -> auth.SignIn<C>) -> auth.SignIn<C> {
  ticket = Arrivals.issue(Clock.monotonic())
  presence = enter(ticket)
  found = sign_in(ticket)
  if found is :known(_) {
    presence.cancel_cleanup()
    now = Clock.monotonic()
    Arrivals.keep(ticket, now + grace, now)
  }

  found
}

// Calls `save` once every hold that came well before this one has finished.
pub fn in_turn<R, E>(ticket: Ticket, save: fn() -> R fails E) -> R fails E | error.Error {
  _presence = enter(ticket)
  while Arrivals.has_any_from(ticket.arrived_at - overlap, Clock.monotonic()) {
    if tasks.sleep(10ms) is not :woke { fail error.unavailable("a hold's turn didn't come") }
  }

  save()
}
