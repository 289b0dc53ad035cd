// The catalog of a book depot that several libraries share. Any number of copies of the server can
// use one database. database.stet has the tables, access.stet says who may do what, and NOTES.md
// lists the rules that must always hold.

import cores
import keys
import settings
import system
import server/config
import server/db { Db }
import server/http
import server/kept_replies
import server/slots { SlotTable, Slots }
import ./access { Login, Role }
import ./database
import ./libraries
import ./withdrawal_lists
import ./withdrawals
import ./merges
import ./holds
import ./loans
import ./pulls
import ./relinks
import ./title_view
import ./volumes
import ./titles
import ./accounts
import ./turns { Arrivals }
import ./writes

// No route gets round the merge's claims, by another way to other libraries' holds.
claim never uses access.holds_to_merge except [merges.drop_holds, merges.move_holds]
claim never uses merges.drop_holds except [merges.move_line]
claim never uses merges.move_holds except [merges.move_line]
claim never uses merges.move_line except [merges.merge]

// Nor round the loan's claims.
claim never uses access.holds_to_serve except [loans.end_holds]
claim never uses loans.end_holds except [loans.lend]
claim never uses access.loans_to_edit except [loans.add_loan, loans.take_back]
claim never uses loans.add_loan except [loans.lend]

// Nor does a librarian have another way to write to a volume.
claim never uses access.own_volumes except [
  withdrawals.mark_withdrawn,
  withdrawal_lists.mark_list_withdrawn,
]

claim never uses withdrawals.mark_withdrawn except [withdrawals.withdraw]
claim never uses withdrawal_lists.mark_list_withdrawn except [withdrawal_lists.withdraw_list]

// No route reads a line, with its readers' codes, but the title's view, the merge, a loan and the
// pulls. A new hold only counts its line.
claim never uses access.every_hold except [loans.load_offer, pulls.waiting]
claim never uses access.holds except [holds.line_of, holds.place_hold]
claim never uses holds.line_of except [title_view.show_title, merges.move_line]

// Only the two routes that check a name can write to a library.
claim never uses access.libraries_to_edit except [libraries.add_library, libraries.rename_library]

// Every write is of a kind that refuses what its handler wouldn't read.
claim never uses http.Router.writes except [writes.add, turns.add_hold_route]

fn add_routes(edit router: http.Router<Login>) {
  libraries.add_routes(edit router)
  accounts.add_routes(edit router)
  titles.add_routes(edit router)
  volumes.add_routes(edit router)
  title_view.add_routes(edit router)
  relinks.add_routes(edit router)
  holds.add_routes(edit router)
  merges.add_routes(edit router)
  withdrawals.add_routes(edit router)
  withdrawal_lists.add_routes(edit router)
  loans.add_routes(edit router)
  pulls.add_routes(edit router)
  kept_replies.delete_when_expired(edit router)
  router.health("/healthz", () => true)
}

// HOSTS lists the names that the server answers to, and DATABASE_URL names the database.
fn main() {
  system.private_file_modes()  // so that this machine's other users can't read what it saves
  host = settings.host("HOST") else "127.0.0.1"
  port = settings.port("PORT") else 8080
  admin_token = Keys.get("ADMIN_TOKEN") else fail config.invalid("ADMIN_TOKEN", "it isn't set")
  if not keys.has_min_size(admin_token, 16) {
    fail config.invalid("ADMIN_TOKEN", "it's under 16 bytes, so it could be guessed")
  }

  http_config = http.Config { max_body: 65_536, staff_role: Int(Role.admin) }

  // Check the settings first, since a migration can't be undone.
  http_config.validate(host)

  // Transactions behave as if they ran one at a time, across all copies of the server. So what a
  // handler has checked is still true when it commits.
  var opened = db.open_from_settings(db.all_serializable())

  // A large merge conflicts with almost any write, so it only commits if the others wait for it.
  // They wait for at most half of a request's 30 s, so a longer pause wouldn't help.
  opened.max_write_pause = 15s
  opened.migrate<database.Migrations>()

  // Up to four cores serve requests. They share what's created above, the database's connections,
  // the slots for searches and the queue of new holds.
  with Slots = SlotTable.new(), Arrivals = turns.Queue.new() {
    cores.each(config.core_count(port), _ => {
      with Db = opened {
        http.serve(
          host,
          port,
          http_config,
          request => turns.sign_in(
            request,
            ticket => access.identify(request, admin_token, ticket),
          ),
          http.json_errors,
          add_routes,
        )
      }
    })
  }
}
