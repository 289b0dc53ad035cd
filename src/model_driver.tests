// Sends the model's steps to the server, and compares what the server then shows with the model.
import json
import server/scenarios { Reply }
import ./helpers {
  Branch, admin, column, library_names, new_library, new_title, new_volume, readers_seen,
  send_contents, send_hold, send_library, send_list, send_loan, send_merge, send_relink,
  send_rename, send_return, send_withdrawal, volume_body,
}
import ./model { Hold, Library, Model, Outcome, Record, Report, Step, Volume, id_of }

// Gives the server the model's libraries, titles and volumes, and gives both the waiting readers.
pub fn set_up(edit model: Model, waiting: [Hold]) -> List<Branch> {
  branches = Library.all.map(library => new_library(library.name))
  for record in Record.all { _ = new_title(branches[0], record.name) }
  for volume in model.volumes {
    new_volume(volume.book.name, branches[Int(volume.owner)], volume.records.map(id_of))
  }

  for hold in waiting {
    expect send(:hold(hold), branches) == model.apply(:hold(hold))
  }

  branches
}

pub fn send(step: Step, branches: [Branch]) -> Outcome {
  reply = match step {
    :hold(new) => send_hold(branches[Int(new.library)], id_of(new.record), new.code.name)
    :end_hold(ended) => {
      branches[Int(ended.library)].desk.delete("/titles/{id_of(ended.record)}/holds/{ended.code}")
    }
    :merge(survivor, duplicate) => send_merge(id_of(survivor), id_of(duplicate))
    :add_v5(owner, records) =>
      admin().post("/volumes", volume_body("v5", Int(owner) + 1, records.map(id_of)))
    :move(book, tray) =>
      admin().put("/volumes/{book}/tray", json.object().put("tray", tray.name).finish())
    :relink(book, wrong, right) => send_relink(book.name, id_of(wrong), id_of(right))
    :bind(book, records) => send_contents(book.name, records.map(id_of))
    :withdraw(book, library) => send_withdrawal(branches[Int(library)], book.name)
    :withdraw_list(books, library) | :try_list(books, library) =>
      send_list(branches[Int(library)], books.map(book => "{book}"), step is :try_list(_, _))
    :lend(record, book) => send_loan(id_of(record), book.name)
    :take_back(book) => send_return(book.name)
    :add_library(name) => send_library(name.written)
    :rename(library, name) => send_rename(branches[Int(library)].id, name.written)
  }

  outcome_of(step, reply)
}

fn outcome_of(step: Step, reply: Reply) -> Outcome {
  match (step, reply.status()) {
    (:hold(_), 201) => :placed(reply.int_at("place"))
    (:merge(_, _), 200) => :merged(reply.int_at("id"), reply.int_at("dropped_hold_ids.size"))
    (:relink(_, _, _) | :bind(_, _), 200) => :relinked(ids_at(reply, "left_without_copies"))
    (:lend(_, _), 201) => :lent(
      reply.int_at("library_id"),
      reply.text_at("reader"),
      reply.int_at("title_id"),
      reply.int_at("served_hold_ids.size"),
    )
    (:withdraw_list(_, _) | :try_list(_, _), 200) => :reported(json.decode<Report>(reply.body))
    (_, 404) => :not_found
    (_, 403 | 409 | 422) => :refused(reply.status(), reply.text_at("code"))
    (_, status) => :done(status)
  }
}

fn ids_at(reply: Reply, field: Str) -> List<Int> { json.decode<List<Int>>(reply.json_at(field)) }

pub fn expect_views_to_match(model: Model, branches: [Branch]) {
  expect library_names() == model.names.map(name => "{name.written}")
  for record in Record.all {
    expect_title_to_match(model, record)
    for library in Library.all { expect_line_to_match(model, branches, record, library) }
  }

  for volume in model.volumes {
    expect_volume_to_match(model, volume)
    expect_check_to_match(model, branches, volume, volume.owner)
  }

  expect_pulls_to_match(model)
  expect_loans_to_match(model, branches, none)
  for library in Library.all { expect_loans_to_match(model, branches, library) }
}

fn expect_pulls_to_match(model: Model) {
  list = admin().get("/pulls")
  pulls = model.pulls()
  expect list.int_at("items.size") == pulls.size
  for at, (hold, volume) in pulls {
    work = model.work(hold.record)
    item = json.object()
      .put("title_id", id_of(work))
      .put("name", work.name)
      .put("hold_id", admin().get("/titles/{id_of(work)}").int_at("line.0.id"))
      .put("library_id", Int(hold.library) + 1)
      .put("barcode", volume.book.name)
      .put("tray", volume.tray)
    expect list.json_at("items.{at}") == item.finish()
  }
}

// `viewer` is none for the depot's staff.
fn expect_loans_to_match(model: Model, branches: [Branch], viewer: Library?) {
  client = if viewer is some(library) { branches[Int(library)].desk } else { admin() }
  list = client.get("/loans")
  loans = model.loans.filter(loan => viewer is none or viewer == loan.hold.library)
  expect column(list, "items", "barcode") == loans.map(loan => "{loan.book}")
  expect column(list, "items", "reader") == loans.map(loan => "{loan.hold.code}")
  expect column(list, "items", "library_id") == loans.map(loan => "{Int(loan.hold.library) + 1}")
  expect column(list, "items", "title_id")
    == loans.map(loan => "{id_of(model.work(loan.hold.record))}")
}

fn expect_title_to_match(model: Model, record: Record) {
  view = admin().get("/titles/{id_of(record)}")
  records = Record.all.filter(other => model.work(other) == model.work(record))
  expect view.int_at("id") == id_of(model.work(record))
  expect view.text_at("name") == model.work(record).name
  expect column(view, "records", "name") == records.map(other => "{other}")

  copies = model.copies(record)
  expect column(view, "copies", "barcode") == copies.map(volume => "{volume.book}")
  expect column(view, "copies", "owner")
    == copies.map(volume => "{model.names[Int(volume.owner)].written}")
  expect column(view, "copies", "owner_id") == copies.map(volume => "{Int(volume.owner) + 1}")
  expect column(view, "copies", "tray") == copies.map(volume => volume.tray)
  expect column(view, "copies", "is_bound_with_others")
    == copies.map(volume => "{model.works_in(volume).size > 1}")
  for at, volume in copies {
    expect view.json_at("copies.{at}").contains("due_at") == model.is_out(volume.book)
  }

  line = model.line(record)
  expect column(view, "line", "library_id") == line.map(((library, _)) => "{Int(library) + 1}")
  expect column(view, "line", "reader") == line.map(((_, code)) => "{code}")
}

// A librarian sees every place, and the codes of their own library's readers.
fn expect_line_to_match(model: Model, branches: [Branch], record: Record, viewer: Library) {
  view = branches[Int(viewer)].desk.get("/titles/{id_of(record)}")
  line = model.line(record)
  expect column(view, "line", "library_id") == line.map(((library, _)) => "{Int(library) + 1}")
  expect readers_seen(view)
    == line.map(((library, code)) => if library == viewer { some("{code}") } else { none })
}

fn expect_volume_to_match(model: Model, volume: Volume) {
  view = admin().get("/volumes/{volume.book}")
  expect view.int_at("owner_id") == Int(volume.owner) + 1
  expect view.text_at("tray") == volume.tray
  expect view.body.contains("withdrawn_at") == volume.is_withdrawn
  expect view.body.contains("due_at") == model.is_out(volume.book)
  expect column(view, "titles", "id") == model.works_in(volume).map(work => "{id_of(work)}")
}

data WithdrawalCheck is json.Json { is_allowed: Bool, reason: Text?, last_copy_of: List<Int> }

// `asker` is none for the depot's staff.
pub fn expect_check_to_match(model: Model, branches: [Branch], volume: Volume, asker: Library?) {
  client = if asker is some(library) { branches[Int(library)].desk } else { admin() }
  reason = model.why_it_stays(volume, asker else volume.owner)
  last_copy_of = model.last_copy_of(volume).map(id_of)
  expect json.decode<WithdrawalCheck>(client.get("/volumes/{volume.book}/withdrawal").body)
    == WithdrawalCheck { is_allowed: reason is none, reason, last_copy_of }
}
