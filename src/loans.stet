// The depot's staff lend volumes to the readers in line, and take them back.
import error
import format { Flat }
import json { Json }
import sql { Row }
import server/db { Page, Tx }
import server/http { Created, WithSlashes }
import server/row
import server/row_ids
import server/verbs { Verbs }
import ./access { Barcode, Cataloger, HoldId, LibraryId, LoanId, Login, Member, TitleId }
import ./fields { Paging }
import ./lending { Offer, Refusal, HoldInLine }
import ./lines { Hold }
import ./shelf { Volume }
import ./titles
import ./volumes { VolumeView }
import ./writes

pub fn add_routes(edit router: http.Router<Login>) {
  writes.add(edit router, "POST /titles/:id/loans", lend)
  writes.add(edit router, "POST /volumes/:barcode*/return", take_back)
  router.query("GET /loans", list_loans)
}

const loan_period = 28 * 24h

data Loan is Json, Row {
  id: LoanId,
  barcode: Barcode,
  title_id: TitleId,
  library_id: LibraryId,  // The reader's, which needn't own the volume.
  reader: Text,
  lent_at: Moment,
  due_at: Moment,
}

data NewLoan is Json { barcode: Text }
data Lent is Json { loan: Flat<Loan>, served_hold_ids: List<HoldId> }

// A retry is refused if its reply names a deleted row, and a loan always deletes these.
Lent is row_ids.Searchable { skip served_hold_ids }

fn lend(cataloger: Cataloger, edit tx: Tx, id: TitleId, new: NewLoan) -> Created<Lent> {
  // A loan is only recorded for the volume and the title that were named, and for the hold that the
  // rule chose.
  claim before add_loan(_, _, barcode, title_id, hold) {
    (any titles.find(_, named) returned found { named == id and found.id == title_id })
      and any load_offer(_, _, loaded) returned found {
        volumes.look_up(barcode: new.barcode) returned some(loaded)
          and loaded.barcode == barcode
          and found.decide(title_id) == :lend(hold)
      }
  }

  // The holds that end are that reader's, and only once their loan is recorded.
  claim before end_holds(_, _, loan_id, ids) {
    any add_loan(_, _, _, _, hold) returned added {
      added.id == loan_id and last load_offer returned found and ids == found.served_with(hold)
    }
  }

  // What the rule allows goes ahead, and what it refuses fails with its reason and writes nothing.
  claim after load_offer returned found { Offer.decide(self: found) called }
  claim after Offer.decide returned decision {
    match decision {
      :lend(first) => add_loan(hold: first) called
      :refuse(reason) =>
        add_loan never called and fails error.Error { code, .. } and code == reason.name
    }
  }

  // No loan succeeds without ending those holds, and its reply says which they were.
  claim if succeeds { end_holds(ids: result.value.served_hold_ids) called }

  title = titles.find(edit tx, id)
  volume = volumes.look_up(edit tx, new.barcode)
    else fail error.new(422, "No volume has that barcode.", code: "unknown_volume")

  offer = load_offer(edit tx, cataloger, volume)
  hold = match offer.decide(title.id) {
    :lend(first) => first
    :refuse(reason) => fail error_for(reason)
  }

  loan = add_loan(edit tx, cataloger, volume.barcode, title.id, hold)
  served_hold_ids = offer.served_with(hold)
  end_holds(edit tx, cataloger, loan.id, served_hold_ids)
  Created(Lent { loan: Flat(loan), served_hold_ids })
}

fn load_offer(edit tx: Tx, cataloger: Cataloger, volume: Volume) -> Offer {
  // The rule is asked about this very volume, and all of the works and holds that were found.
  claim if succeeds {
    result.volume == volume
      and shelf.works_with_copies(volume: volume) returned result.works
      and Tx.all<HoldInLine> returned result.holds
  }

  works = shelf.works_with_copies(edit tx, volume)
  holds = tx.all<HoldInLine>("""
    select * from {access.every_hold(cataloger)} where title_id = any({works.map(work => work.id)})
    """)
  Offer { volume, works, holds }
}

// The volume's row is written first, so that two loans of it take turns. Otherwise Postgres could
// report the second as a duplicate key, and not as a conflict to be run again.
fn add_loan(
  edit tx: Tx,
  cataloger: Cataloger,
  barcode: Barcode,
  title_id: TitleId,
  hold: Hold,
) -> Loan {
  tx.must_change("""
    update {access.volumes_to_lend(cataloger)} set due_at = now() + {loan_period}
    where barcode = {barcode}
    """)
  row.required(tx.execute_one<Loan>("""
    insert into {access.loans_to_edit(cataloger)} (barcode, title_id, library_id, reader, due_at)
    values ({barcode}, {title_id}, {hold.library_id}, {hold.reader}, now() + {loan_period})
    returning *
    """))
}

fn end_holds(edit tx: Tx, cataloger: Cataloger, loan_id: LoanId, ids: [HoldId]) {
  served = access.holds_to_serve(cataloger).where("id = any({ids})")

  // Without this mark, the database refuses to let a reader leave a line.
  tx.must_change("update {served} set served_by = {loan_id}")
  tx.must_change("delete from {served}")
}

fn error_for(reason: Refusal) -> error.Error {
  claim result.code == reason.name

  match reason {
    :already_withdrawn => volumes.already_withdrawn()
    :on_loan => volumes.on_loan()
    :not_linked => error.conflict("That volume doesn't hold that title.", code: "not_linked")
    :nobody_waiting => error.conflict("Nobody is in that title's line.", code: "nobody_waiting")
    :earlier_reader =>
      error.conflict("An earlier reader needs another work in that volume.", code: "earlier_reader")
  }
}

fn take_back(cataloger: Cataloger, edit tx: Tx, barcode: WithSlashes) -> VolumeView {
  volume = volumes.find(edit tx, barcode.text)
  if volume.whereabouts() is not :on_loan {
    fail error.conflict("That volume isn't out.", code: "not_on_loan")
  }

  tx.must_change(
    "update {access.volumes_to_lend(cataloger)} set due_at = null where barcode = {volume.barcode}"
  )
  tx.must_change("""
    update {access.loans_to_edit(cataloger)} set returned_at = now()
    where barcode = {volume.barcode} and returned_at is null
    """)
  volumes.view(edit tx, Volume { ..volume, due_at: none })
}

// A merge writes to no loan. Its title is looked up here, like any other id from before a merge.
fn list_loans(member: Member, edit tx: Tx, paging: Paging) -> Page<Loan> {
  loans: sql.Rows<Loan> = """
    select loan.id, loan.barcode, coalesce(title.merged_into, title.id) as title_id,
      loan.library_id, loan.reader, loan.lent_at, loan.due_at
    from {access.open_loans(member)} join {access.titles()} on title.id = loan.title_id
    """
  tx.page<Loan>(loans, "id", paging.page())
}
