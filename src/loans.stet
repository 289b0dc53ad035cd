// The depot's staff lend volumes to the readers in line, and take them back.
import error
import format { Flat }
import json { Json }
import sql { Row }
import server/db { Page, Tx }
import server/http { Created, WithSlashes }
import server/row
import server/row_ids
import server/verbs { Verbs }
import ./access { Barcode, Cataloger, HoldId, LibraryId, LoanId, Login, Member, TitleId }
import ./fields { Paging }
import ./lending { Offer, Refusal, Request }
import ./lines { Hold }
import ./titles
import ./volumes { Volume, VolumeView }

pub fn add_routes(edit router: http.Router<Login>) {
  router.change("POST /titles/:id/loans", lend)
  router.change("POST /volumes/:barcode*/return", take_back)
  router.query("GET /loans", list_loans)
}

const loan_period = 28 * 24h

data Loan is Json, Row {
  id: LoanId,
  barcode: Barcode,
  title_id: TitleId,
  library_id: LibraryId,  // The reader's, which needn't own the volume.
  reader: Text,
  lent_at: Moment,
  due_at: Moment,
}

data NewLoan is Json { barcode: Text }
data Lent is Json { loan: Flat<Loan>, served_hold_ids: List<HoldId> }

// A retry is refused if its reply names a deleted row, and a loan always deletes these.
Lent is row_ids.Searchable { skip served_hold_ids }

fn lend(cataloger: Cataloger, edit tx: Tx, id: TitleId, new: NewLoan) -> Created<Lent> {
  title = titles.find(edit tx, id)
  volume = volumes.look_up(edit tx, new.barcode)
    else fail error.new(422, "No volume has that barcode.", code: "unknown_volume")

  offer = load_offer(edit tx, cataloger, volume)
  hold = match offer.decide(title.id) {
    :lend(first) => first
    :refuse(reason) => fail error_for(reason)
  }

  loan = add_loan(edit tx, cataloger, volume.barcode, title.id, hold)
  served_hold_ids = offer.served_with(hold)
  end_holds(edit tx, cataloger, loan.id, served_hold_ids)
  Created(Lent { loan: Flat(loan), served_hold_ids })
}

fn load_offer(edit tx: Tx, cataloger: Cataloger, volume: Volume) -> Offer {
  works = volumes.works_with_copies(edit tx, volume)
  requests = tx.all<Request>("""
    select * from {access.every_hold(cataloger)} where title_id = any({works.map(work => work.id)})
    """)
  Offer {
    barcode: volume.barcode,
    is_withdrawn: volume.withdrawn_at is not none,
    is_on_loan: volume.due_at is not none,
    works,
    requests,
  }
}

// The volume's row is written first, so that two loans of it take turns. Otherwise Postgres could
// report the second as a duplicate key, and not as a conflict to be run again.
fn add_loan(
  edit tx: Tx,
  cataloger: Cataloger,
  barcode: Barcode,
  title_id: TitleId,
  hold: Hold,
) -> Loan {
  tx.must_change("""
    update {access.volumes_to_lend(cataloger)} set due_at = now() + {loan_period}
    where barcode = {barcode}
    """)
  row.required(tx.execute_one<Loan>("""
    insert into {access.loans_to_edit(cataloger)} (barcode, title_id, library_id, reader, due_at)
    values ({barcode}, {title_id}, {hold.library_id}, {hold.reader}, now() + {loan_period})
    returning *
    """))
}

fn end_holds(edit tx: Tx, cataloger: Cataloger, loan_id: LoanId, ids: [HoldId]) {
  served = access.holds_to_serve(cataloger).where("id = any({ids})")

  // Without this mark, the database refuses to let a reader leave a line.
  tx.must_change("update {served} set served_by = {loan_id}")
  tx.must_change("delete from {served}")
}

fn error_for(reason: Refusal) -> error.Error {
  match reason {
    :already_withdrawn => volumes.already_withdrawn()
    :on_loan => volumes.on_loan()
    :not_linked => error.conflict("That volume doesn't hold that title.", code: "not_linked")
    :nobody_waiting => error.conflict("Nobody is in that title's line.", code: "nobody_waiting")
    :earlier_reader =>
      error.conflict("An earlier reader needs another work in that volume.", code: "earlier_reader")
  }
}

fn take_back(cataloger: Cataloger, edit tx: Tx, barcode: WithSlashes) -> VolumeView {
  volume = volumes.find(edit tx, barcode.text)
  if volume.due_at is none {
    fail error.conflict("That volume isn't out.", code: "not_on_loan")
  }

  tx.must_change(
    "update {access.volumes_to_lend(cataloger)} set due_at = null where barcode = {volume.barcode}"
  )
  tx.must_change("""
    update {access.loans_to_edit(cataloger)} set returned_at = now()
    where barcode = {volume.barcode} and returned_at is null
    """)
  volumes.view(edit tx, Volume { ..volume, due_at: none })
}

// A merge writes to no loan. Its title is looked up here, like any other id from before a merge.
fn list_loans(member: Member, edit tx: Tx, paging: Paging) -> Page<Loan> {
  loans: sql.Rows<Loan> = """
    select loan.id, loan.barcode, coalesce(title.merged_into, title.id) as title_id,
      loan.library_id, loan.reader, loan.lent_at, loan.due_at
    from {access.open_loans(member)} join {access.titles()} on title.id = loan.title_id
    """
  tx.page<Loan>(loans, "id", paging.page())
}
