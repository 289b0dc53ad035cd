// A library sends a whole list of volumes to withdraw, or tries one out first. Which of them may go
// is decided in withdrawal_list_rule.stet.
import error
import json { Json }
import sql { Row }
import server/db { Tx }
import server/http
import server/row_ids
import ./access { Barcode, Librarian, Login, TitleId }
import ./database
import ./fields { PathCode }
import ./shelf
import ./withdrawal_list_rule { Ruling, WithdrawalList }
import ./withdrawal_rule { Candidate }
import ./writes

pub fn add_routes(edit router: http.Router<Login>) {
  // 500 barcodes come to nearly 200 KB if a client escapes every character. And like a merge, the
  // largest list may lose a few tries to other writes, before they're made to wait for it.
  router.with(http.Options { max_body: 1 << 20, time_limit: 2m }, group => {
    writes.add(edit group, "POST /withdrawals", withdraw_list)
  })
}

type Barcodes = List<Text> where 1 <= it.size <= 500, "must have 1 to 500 barcodes"

data SentList is Json { barcodes: Barcodes, is_trial: Bool = false }
data Refused is Json { barcode: Text, reason: Text, last_copy_of: List<TitleId>? = none }
data Report is Json { withdrawn: List<Barcode>, refused: List<Refused> }

// A refusal only has text from the request, and words of ours.
Report is row_ids.Searchable { skip refused }

fn withdraw_list(librarian: Librarian, edit tx: Tx, request: SentList) -> Report {
  // The reply names what the rule lets the caller's library take, whether or not this is a trial.
  claim if succeeds {
    last load_list returned list
      and is_permitted(result.withdrawn, list.decide(librarian.library_id))
  }

  // A trial withdraws nothing, and a real list withdraws exactly what its reply names.
  claim if request.is_trial { mark_list_withdrawn never called }
  claim mark_list_withdrawn.calls.size <= 1
  claim if succeeds and not request.is_trial {
    mark_list_withdrawn(barcodes: result.withdrawn) returned _
  }

  sent = Set.of(request.barcodes).keys()
  rulings = load_list(edit tx, sent).decide(librarian.library_id)
  report = report_on(sent, rulings)
  if request.is_trial {
    // Or its idempotency key would be saved, and a repeat would get this reply once it's stale.
    tx.rollback()
  } else {
    mark_list_withdrawn(edit tx, librarian, report.withdrawn)
  }

  report
}

// True if these are exactly the volumes that were ruled free to go.
spec fn is_permitted(barcodes: [Barcode], rulings: [Ruling]) -> Bool {
  every barcode: Barcode {
    barcodes.has(barcode)
      == any ruling in rulings { ruling.barcode == barcode and ruling.reason is none }
  }
}

// A list conflicts with most writes to volumes, so this keeps the transaction short, with two
// statements.
fn load_list(edit tx: Tx, sent: [Text]) -> WithdrawalList {
  database.plan_for_lookups(edit tx)
  codes = sent.filter_map(text => PathCode.of(text))
  candidates = tx.all<Candidate<TitleId>>("""
    select volume.*,
      array(
        select link.title_id from {access.links()} link
        where link.barcode = volume.barcode order by link.position) as works
    from unnest({codes}::text[]) with ordinality sent (barcode, turn)
      join {access.volumes()} on volume.barcode = sent.barcode
    order by sent.turn
    """)

  // Postgres can take minutes over a `distinct` if it has guessed far too few rows.
  var works = Set<TitleId>()
  for candidate in candidates { works.extend(candidate.works) }
  WithdrawalList { candidates, spared: Set.of(with_spares(edit tx, works.keys(), codes)) }
}

// One of a work's last few copies by barcode is usually a spare, so a shortcut looks those up. Past
// one volume's worth of works, it's quicker to go straight to the full search. Both numbers only
// affect the time, since the full search finds every spare that the shortcut does.
const shortcut_copies = 4
const shortcut_works = 1000

// One of the list's works, numbered from 1. A condition on these calls the row `wanted`, after this
// type.
data Wanted is Row { id: TitleId, number: Int }

// Returns the works that have a copy on the shelf which isn't listed.
fn with_spares(edit tx: Tx, works: [TitleId], listed: [PathCode]) -> List<TitleId> {
  wanted: sql.Rows<Wanted> =
    "select * from unnest({works}::bigint[]) with ordinality work (id, number)"
  spared = wanted.where("(({shortcut_finds_spare(listed)}) or ({search_finds_spare(listed)}))")
  tx.all<TitleId>("select id from {spared} spared")
}

fn shortcut_finds_spare(listed: [PathCode]) -> sql.Where<Wanted> {
  """
    wanted.number <= {shortcut_works} and exists (
      select 1
      from (
        select link.barcode from {access.links()} link
        where link.title_id = wanted.id order by link.barcode desc limit {shortcut_copies}) latest
      where latest.barcode not in (select unnest({listed}::text[]))
        and (
          select {shelf.is_on_shelf} from {access.volumes()} where volume.barcode = latest.barcode))
    """
}

// Tests each of the work's copies against a set of all that's off the shelf. That's made from an
// array so that Postgres hashes it at any size, and `offset 0` keeps it from reading other works'
// links.
fn search_finds_spare(listed: [PathCode]) -> sql.Where<Wanted> {
  """
    exists (
      select 1 from {access.links()} link
      where link.title_id = wanted.id
        and link.barcode not in (select unnest({listed}::text[]))
        and link.barcode not in (
          select unnest(array(select volume.barcode from {shelf.absent_volumes()})))
      offset 0)
    """
}

fn report_on(sent: [Text], rulings: [Ruling]) -> Report {
  withdrawn = rulings.filter(ruling => ruling.reason is none).map(ruling => ruling.barcode)
  Report { withdrawn, refused: sent.filter_map(barcode => refusal_of(barcode, rulings)) }
}

fn refusal_of(barcode: Str, rulings: [Ruling]) -> Refused? {
  ruling = rulings.first_where(found => found.barcode.value == barcode)
    else return Refused { barcode, reason: "unknown_volume" }

  reason = try ruling.reason
  last_copy_of = if reason == :last_copy { some(ruling.last_copy_of) } else { none }
  Refused { barcode, reason: reason.name, last_copy_of }
}

fn mark_list_withdrawn(edit tx: Tx, librarian: Librarian, barcodes: [Barcode]) {
  count = tx.execute_and_count("""
    update {access.own_volumes(librarian)} set withdrawn_at = now() where barcode = any({barcodes})
    """)
  if count != barcodes.size { fail error.other("a list's volumes weren't all withdrawn") }

  // The database's rules take seconds on the largest lists. If time ran out while they were checked
  // in the commit, the request would fail without knowing whether the volumes had gone.
  _ = tx.execute_and_count("set constraints all immediate")
}
