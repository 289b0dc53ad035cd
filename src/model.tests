// The server against a plain model of the spec, which shares no code with it. The model moves no
// hold or copy in a merge. It notes that two records are one work, and works out the rest later.
import json
import random
import tasks
import server/scenarios { Reply }
import ./helpers {
  Branch, admin, column, library_names, new_library, new_title, new_volume, readers_seen,
  send_contents, send_hold, send_library, send_list, send_loan, send_merge, send_relink,
  send_rename, send_return, send_withdrawal, volume_body, with_server,
}

with scenarios

// ## The model

// There are few of each, so that the steps often meet.
type Library = north | south
type Record = a | b | c | d
type Code = ann | bo
type Book = v1 | v2 | v3 | v4 | v5
type Tray = upper | lower
type Contents = List<Record> where 1 <= it.size <= 5
type Books = List<Book> where it.size <= 6

// Ways to write a library's name. Those with the same `meaning` are one name.
table Spelling  | written: Str             | meaning: Str {
  north         | "north"                  | "north"
  loud_north    | " NORTH\t"               | "north"
  south         | "south"                  | "south"
  school        | "École Sud"              | "école sud"
  spaced_school | "e\u{301}cole\u{a0} sud" | "école sud"
  plain_school  | "Ecole Sud"              | "ecole sud"
}

data Request { record: Record, library: Library, code: Code }

data Volume {
  book: Book,
  owner: Library,
  records: List<Record>,
  tray: Text = "T1",
  is_withdrawn: Bool = false,
}

data Loan { book: Book, request: Request }

data Model {
  // For each record, the one that it has been merged into, or itself.
  work_of: List<Record> = [:a, :b, :c, :d],
  requests: List<Request> = [],              // oldest first
  loans: List<Loan> = [],                    // those that aren't returned, oldest first
  names: List<Spelling> = [:north, :south],  // each library's, including any that are added

  // Only v3's third work keeps it in the depot. v5 has yet to arrive.
  volumes: List<Volume> = [
    Volume { book: :v1, owner: :north, records: [:a] },
    Volume { book: :v2, owner: :south, records: [:a, :b] },
    Volume { book: :v3, owner: :north, records: [:a, :b, :c] },
    Volume { book: :v4, owner: :south, records: [:d] },
  ],
}

fn Model.work(self, record: Record) -> Record { @work_of[Int(record)] }

// Each work once, in the order that they're bound.
fn Model.works_in(self, volume: Volume) -> List<Record> {
  Set.of(volume.records.map(record => @work(record))).keys()
}

fn Model.copies(self, record: Record) -> List<Volume> {
  @volumes.filter(volume => not volume.is_withdrawn and @works_in(volume).has(@work(record)))
}

fn Model.is_out(self, book: Book) -> Bool { @loans.any(loan => loan.book == book) }

fn Request.reader(self) -> (Library, Code) { (@library, @code) }

fn Model.line(self, record: Record) -> List<(Library, Code)> {
  var line = List<(Library, Code)>()
  for request in @requests {
    if @work(request.record) == @work(record) { line.push_unique((request.library, request.code)) }
  }

  line
}

fn Model.last_copy_of(self, volume: Volume) -> List<Record> {
  if volume.is_withdrawn { return [] }
  @works_in(volume)
    .filter(work => @copies(work).all(other => other == volume or @is_out(other.book)))
}

fn Model.why_it_stays(self, volume: Volume, asker: Library) -> Text? {
  if volume.owner != asker { return "not_owner" }
  if volume.is_withdrawn { return "already_withdrawn" }
  if @is_out(volume.book) { return "on_loan" }
  if not @last_copy_of(volume).is_empty() { return "last_copy" }
  none
}

// Where the title's first reader is among all of the requests.
fn Model.first_request(self, record: Record) -> Int? {
  @requests.find_where(request => @work(request.record) == @work(record))
}

fn Model.why_not_lent(self, volume: Volume, record: Record) -> Text? {
  if volume.is_withdrawn { return "already_withdrawn" }
  if @is_out(volume.book) { return "on_loan" }
  if not @works_in(volume).has(@work(record)) { return "not_linked" }

  first = @first_request(record) else return "nobody_waiting"
  for earlier in @requests[..first] {
    is_needed = @last_copy_of(volume).has(@work(earlier.record))
    if is_needed and earlier.reader() != @requests[first].reader() { return "earlier_reader" }
  }

  none
}

// Each title's first request, if it could be served now, with the copy to fetch.
fn Model.pulls(self) -> List<(Request, Volume)> {
  var pulls = List<(Request, Volume)>()
  for at, request in @requests {
    if @first_request(request.record) != at { continue }
    allowed = @volumes.filter(volume => @why_not_lent(volume, request.record) is none)
    best = allowed.min_by(volume => (@works_in(volume).size, Int(volume.book))) else continue
    pulls.push((request, best))
  }

  pulls
}

// ## Steps

type Step =
  | hold(Request)
  | end_hold(Request)
  | merge(Record, Record)
  | add_v5(Library, Contents)
  | move(Book, Tray)
  | relink(Book, Record, Record)
  | bind(Book, Contents)
  | withdraw(Book, Library)
  | withdraw_list(Books, Library)
  | try_list(Books, Library)
  | lend(Record, Book)
  | take_back(Book)
  | add_library(Spelling)
  | rename(Library, Spelling)

data Refused is json.Json { barcode: Text, reason: Text, last_copy_of: List<Int>? = none }
data Report is json.Json { withdrawn: List<Text>, refused: List<Refused> }

// What a step's reply says.
type Outcome =
  | done(status: Int)
  | placed(place: Int)
  | merged(id: Int, dropped_holds: Int)
  | relinked(left_without_copies: List<Int>)
  | lent(library_id: Int, reader: Text, title_id: Int, served_holds: Int)
  | weeded(Report)
  | not_found
  | refused(status: Int, code: Text)

fn Model.apply(edit self, step: Step) -> Outcome {
  if step is :move(book, _) | :relink(book, _, _) | :bind(book, _) {
    volume = @volumes.get(Int(book)) else return :not_found
    if volume.is_withdrawn { return :refused(409, "already_withdrawn") }
    if @is_out(book) and step is not :move(_, _) { return :refused(409, "on_loan") }
  }

  before = copy self
  match step {
    :hold(new) => {
      if @line(new.record).has((new.library, new.code)) { return :refused(409, "already_in_line") }
      @requests.push(new)
      :placed(@line(new.record).size)
    }
    :end_hold(ended) => {
      @requests.retain(request => {
        (request.library, request.code) != (ended.library, ended.code)
          or before.work(request.record) != before.work(ended.record)
      })

      if @requests == before.requests { :not_found } else { :done(204) }
    }
    :merge(survivor, duplicate) => @merge(before.work(survivor), before.work(duplicate))
    :add_v5(owner, records) => {
      if @volumes.any(volume => volume.book == :v5) { return :refused(409, "barcode_taken") }
      @volumes.push(Volume { book: :v5, owner, records })
      :done(201)
    }
    :move(book, tray) => {
      @volumes[Int(book)].tray = tray.name
      :done(200)
    }
    :relink(book, wrong, right) => {
      var works = @works_in(@volumes[Int(book)])
      at = works.find(@work(wrong)) else return :refused(409, "not_linked")
      works[at] = right
      @rebind(book, works)
    }
    :bind(book, records) => @rebind(book, records)
    :withdraw(book, library) => {
      volume = before.volumes.get(Int(book)) else return :not_found
      if @why_it_stays(volume, library) is some(reason) {
        return :refused(if reason == "not_owner" { 403 } else { 409 }, reason)
      }

      @volumes[Int(book)].is_withdrawn = true
      :done(200)
    }
    :withdraw_list(books, library) => @withdraw_list(books, library)
    :try_list(books, library) => {
      var rehearsal = copy self
      rehearsal.withdraw_list(books, library)
    }
    :lend(record, book) => @lend(record, book)
    :take_back(book) => {
      if Int(book) >= @volumes.size { return :not_found }
      if not @is_out(book) { return :refused(409, "not_on_loan") }
      @loans.retain(loan => loan.book != book)
      :done(200)
    }
    :add_library(name) => @set_names(before.names + [name], :done(201))
    :rename(library, name) => {
      var names = copy before.names
      names[Int(library)] = name
      @set_names(names, :done(200))
    }
  }
}

// The library checks and withdraws the volumes one at a time.
fn Model.withdraw_list(edit self, books: [Book], library: Library) -> Outcome {
  if books.is_empty() { return :done(400) }

  var report = Report { withdrawn: [], refused: [] }
  for at, book in books {
    if books[..at].has(book) { continue }
    volume = @volumes.get(Int(book)) else {
      report.refused.push(Refused { barcode: book.name, reason: "unknown_volume" })
      continue
    }

    if @why_it_stays(volume, library) is some(reason) {
      works = if reason == "last_copy" { some(@last_copy_of(volume).map(id_of)) } else { none }
      report.refused.push(Refused { barcode: book.name, reason, last_copy_of: works })
    } else {
      @volumes[Int(book)].is_withdrawn = true
      report.withdrawn.push(book.name)
    }
  }

  :weeded(report)
}

fn Model.lend(edit self, record: Record, book: Book) -> Outcome {
  before = copy self
  volume = before.volumes.get(Int(book)) else return :refused(422, "unknown_volume")
  if @why_not_lent(volume, record) is some(reason) { return :refused(409, reason) }

  (library, code) = @line(record)[0]
  served = @works_in(volume).filter(work => @line(work).has((library, code)))
  @requests.retain(request => {
    request.reader() != (library, code) or not served.has(before.work(request.record))
  })

  @loans.push(Loan { book, request: Request { record, library, code } })
  :lent(Int(library) + 1, code.name, id_of(@work(record)), served.size)
}

// Any change of names goes ahead, unless it would leave two libraries with one.
fn Model.set_names(edit self, names: [Spelling], outcome: Outcome) -> Outcome {
  if Set.of(names.map(name => "{name.meaning}")).size < names.size {
    return :refused(409, "name_taken")
  }

  @names = names
  outcome
}

fn Model.merge(edit self, survivor: Record, duplicate: Record) -> Outcome {
  if survivor == duplicate { return :refused(409, "same_title") }

  before = copy self
  @work_of = before.work_of.map(work => if work == duplicate { survivor } else { work })

  // A volume that held both lists the work where the survivor was.
  for edit volume in @volumes {
    if before.works_in(volume).has(survivor) {
      volume.records.retain(held => before.work(held) != duplicate)
    }
  }

  places = before.line(survivor).size + before.line(duplicate).size
  :merged(id_of(survivor), places - @line(survivor).size)
}

fn Model.rebind(edit self, book: Book, records: [Record]) -> Outcome {
  with_copies = Record.all.filter(work => @work(work) == work and not @copies(work).is_empty())
  @volumes[Int(book)].records = records
  :relinked(with_copies.filter(work => @copies(work).is_empty()).map(id_of))
}

// ## The server

// The server's ids count from 1, in the order that the test adds things.
fn id_of(record: Record) -> Int { Int(record) + 1 }

// Gives the server the model's libraries, titles and volumes, and gives both the waiting readers.
fn set_up(edit model: Model, waiting: [Request]) -> List<Branch> {
  branches = Library.all.map(library => new_library(library.name))
  for record in Record.all { _ = new_title(branches[0], record.name) }
  for volume in model.volumes {
    new_volume(volume.book.name, branches[Int(volume.owner)], volume.records.map(id_of))
  }

  for request in waiting {
    expect send(:hold(request), branches) == model.apply(:hold(request))
  }

  branches
}

fn send(step: Step, branches: [Branch]) -> Outcome {
  reply = match step {
    :hold(new) => send_hold(branches[Int(new.library)], id_of(new.record), new.code.name)
    :end_hold(ended) => {
      branches[Int(ended.library)].desk.delete("/titles/{id_of(ended.record)}/holds/{ended.code}")
    }
    :merge(survivor, duplicate) => send_merge(id_of(survivor), id_of(duplicate))
    :add_v5(owner, records) =>
      admin().post("/volumes", volume_body("v5", Int(owner) + 1, records.map(id_of)))
    :move(book, tray) =>
      admin().put("/volumes/{book}/tray", json.object().put("tray", tray.name).finish())
    :relink(book, wrong, right) => send_relink(book.name, id_of(wrong), id_of(right))
    :bind(book, records) => send_contents(book.name, records.map(id_of))
    :withdraw(book, library) => send_withdrawal(branches[Int(library)], book.name)
    :withdraw_list(books, library) | :try_list(books, library) =>
      send_list(branches[Int(library)], books.map(book => "{book}"), step is :try_list(_, _))
    :lend(record, book) => send_loan(id_of(record), book.name)
    :take_back(book) => send_return(book.name)
    :add_library(name) => send_library(name.written)
    :rename(library, name) => send_rename(branches[Int(library)].id, name.written)
  }

  outcome_of(step, reply)
}

fn outcome_of(step: Step, reply: Reply) -> Outcome {
  match (step, reply.status()) {
    (:hold(_), 201) => :placed(reply.int_at("place"))
    (:merge(_, _), 200) => :merged(reply.int_at("id"), reply.int_at("dropped_hold_ids.size"))
    (:relink(_, _, _) | :bind(_, _), 200) => :relinked(ids_at(reply, "left_without_copies"))
    (:lend(_, _), 201) => :lent(
      reply.int_at("library_id"),
      reply.text_at("reader"),
      reply.int_at("title_id"),
      reply.int_at("served_hold_ids.size"),
    )
    (:withdraw_list(_, _) | :try_list(_, _), 200) => :weeded(json.decode<Report>(reply.body))
    (_, 404) => :not_found
    (_, 403 | 409 | 422) => :refused(reply.status(), reply.text_at("code"))
    (_, status) => :done(status)
  }
}

fn ids_at(reply: Reply, field: Str) -> List<Int> { json.decode<List<Int>>(reply.json_at(field)) }

fn expect_views_to_match(model: Model, branches: [Branch]) {
  expect library_names() == model.names.map(name => "{name.written}")
  for record in Record.all {
    expect_title_to_match(model, record)
    for library in Library.all { expect_line_to_match(model, branches, record, library) }
  }

  for volume in model.volumes {
    expect_volume_to_match(model, volume)
    expect_check_to_match(model, branches, volume, volume.owner)
  }

  expect_pulls_to_match(model)
  expect_loans_to_match(model, branches, none)
  for library in Library.all { expect_loans_to_match(model, branches, library) }
}

fn expect_pulls_to_match(model: Model) {
  list = admin().get("/pulls")
  pulls = model.pulls()
  expect list.int_at("items.size") == pulls.size
  for at, (request, volume) in pulls {
    work = model.work(request.record)
    item = json.object()
      .put("title_id", id_of(work))
      .put("name", work.name)
      .put("hold_id", admin().get("/titles/{id_of(work)}").int_at("line.0.id"))
      .put("library_id", Int(request.library) + 1)
      .put("barcode", volume.book.name)
      .put("tray", volume.tray)
    expect list.json_at("items.{at}") == item.finish()
  }
}

// `viewer` is none for the depot's staff.
fn expect_loans_to_match(model: Model, branches: [Branch], viewer: Library?) {
  client = if viewer is some(library) { branches[Int(library)].desk } else { admin() }
  list = client.get("/loans")
  loans = model.loans.filter(loan => viewer is none or viewer == loan.request.library)
  expect column(list, "items", "barcode") == loans.map(loan => "{loan.book}")
  expect column(list, "items", "reader") == loans.map(loan => "{loan.request.code}")
  expect column(list, "items", "library_id") == loans.map(loan => "{Int(loan.request.library) + 1}")
  expect column(list, "items", "title_id")
    == loans.map(loan => "{id_of(model.work(loan.request.record))}")
}

fn expect_title_to_match(model: Model, record: Record) {
  view = admin().get("/titles/{id_of(record)}")
  records = Record.all.filter(other => model.work(other) == model.work(record))
  expect view.int_at("id") == id_of(model.work(record))
  expect view.text_at("name") == model.work(record).name
  expect column(view, "records", "name") == records.map(other => "{other}")

  copies = model.copies(record)
  expect column(view, "copies", "barcode") == copies.map(volume => "{volume.book}")
  expect column(view, "copies", "owner")
    == copies.map(volume => "{model.names[Int(volume.owner)].written}")
  expect column(view, "copies", "owner_id") == copies.map(volume => "{Int(volume.owner) + 1}")
  expect column(view, "copies", "tray") == copies.map(volume => volume.tray)
  expect column(view, "copies", "is_bound_with_others")
    == copies.map(volume => "{model.works_in(volume).size > 1}")
  for at, volume in copies {
    expect view.json_at("copies.{at}").contains("due_at") == model.is_out(volume.book)
  }

  line = model.line(record)
  expect column(view, "line", "library_id") == line.map(((library, _)) => "{Int(library) + 1}")
  expect column(view, "line", "reader") == line.map(((_, code)) => "{code}")
}

// A librarian sees every place, and the codes of their own library's readers.
fn expect_line_to_match(model: Model, branches: [Branch], record: Record, viewer: Library) {
  view = branches[Int(viewer)].desk.get("/titles/{id_of(record)}")
  line = model.line(record)
  expect column(view, "line", "library_id") == line.map(((library, _)) => "{Int(library) + 1}")
  expect readers_seen(view)
    == line.map(((library, code)) => if library == viewer { some("{code}") } else { none })
}

fn expect_volume_to_match(model: Model, volume: Volume) {
  view = admin().get("/volumes/{volume.book}")
  expect view.int_at("owner_id") == Int(volume.owner) + 1
  expect view.text_at("tray") == volume.tray
  expect view.body.contains("withdrawn_at") == volume.is_withdrawn
  expect view.body.contains("due_at") == model.is_out(volume.book)
  expect column(view, "titles", "id") == model.works_in(volume).map(work => "{id_of(work)}")
}

data Verdict is json.Json { is_allowed: Bool, reason: Text?, last_copy_of: List<Int> }

// `asker` is none for the depot's staff.
fn expect_check_to_match(model: Model, branches: [Branch], volume: Volume, asker: Library?) {
  client = if asker is some(library) { branches[Int(library)].desk } else { admin() }
  reason = model.why_it_stays(volume, asker else volume.owner)
  last_copy_of = model.last_copy_of(volume).map(id_of)
  expect json.decode<Verdict>(client.get("/volumes/{volume.book}/withdrawal").body)
    == Verdict { is_allowed: reason is none, reason, last_copy_of }
}

// ## Tests

type Requests = List<Request> where it.size <= 8
type Steps = List<Step> where it.size <= 16

// Holds come first, so that a merge usually has lines to combine.
test "the server agrees with a plain model" (waiting: Requests, steps: Steps) {
  set_time_limit(10m)
  expect_steps_to_match(waiting, steps)
}

// A plain `stet test` generates too few inputs to reach these kinds of step.
test "the server agrees with the model on volumes that are added and bound" {
  steps: List<Step> = [
    :add_v5(:south, [:c, :d, :c]),
    :bind(:v1, [:d, :b, :a]),
    :merge(:a, :d),
    :bind(:v4, [:d, :a, :c]),
    :add_v5(:north, [:a]),
  ]
  expect_steps_to_match([], steps)
}

test "the server agrees with the model on libraries that are added and renamed" {
  steps: List<Step> = [
    :add_library(:loud_north),
    :rename(:north, :loud_north),
    :rename(:north, :spaced_school),
    :rename(:south, :school),
    :add_library(:plain_school),
    :rename(:south, :north),
    :add_library(:south),
  ]
  expect_steps_to_match([from_north(:ann, :a)], steps)
}

// A generated loan is nearly always refused, so these runs also lend what the model would pull.
test "the server agrees with the model at a busy loans desk" {
  set_time_limit(10m)
  var rng = random.new(each(0..8)), model = Model {}, steps = List<Step>()
  for _ in 0..40 {
    step = desk_step(model, edit rng)
    _ = model.apply(step)
    steps.push(step)
  }

  expect_steps_to_match([], steps)
}

fn desk_step(model: Model, edit rng: random.Rng) -> Step {
  (record, other) = (Record.all[rng.below(4)], Record.all[rng.below(4)])
  (book, library) = (Book.all[rng.below(5)], Library.all[rng.below(2)])
  match rng.below(24) {
    0 => :merge(record, other)
    1 => :withdraw(book, library)
    2 => :add_v5(library, [record, other])
    3 => :bind(book, [record, other])
    4..=7 => :take_back(book)
    8..=11 => :lend(record, book)
    12..=14 if model.pulls().last() is some((request, volume)) => :lend(request.record, volume.book)
    else => :hold(Request { record, library, code: Code.all[rng.below(2)] })
  }
}

// Few generated lists have a work's last two copies. So these runs bind the volumes at random, lend
// one, and then have each library try and send most of them in a random order.
test "the server agrees with the model on lists whose volumes share works" {
  set_time_limit(10m)
  var rng = random.new(each(0..24)), steps: List<Step> = [:add_v5(:north, [:a])]
  for book in Book.all {
    steps.push(:bind(book, List.filled_by(1 + rng.below(3), _ => Record.all[rng.below(4)])))
  }

  steps.push(:lend(:a, Book.all[rng.below(5)]))
  for library in Library.all {
    var books: List<Book> = copy Book.all
    rng.shuffle(edit books)
    books.truncate(4 + rng.below(2))
    steps += [:try_list(books, library), :withdraw_list(books, library)]
  }

  expect_steps_to_match([from_north(:ann, :a)], steps)
}

fn expect_steps_to_match(waiting: [Request], steps: [Step]) {
  with_server(() => {
    var model = Model {}
    branches = set_up(edit model, waiting)
    for step in steps {
      expect send(step, branches) == model.apply(step)
      expect_views_to_match(model, branches)
    }

    // Last, each library tries to take every volume, once it and the staff have asked.
    for book in model.volumes.map(volume => volume.book) {
      for library in Library.all {
        expect_check_to_match(model, branches, model.volumes[Int(book)], none)
        expect_check_to_match(model, branches, model.volumes[Int(book)], library)
        expect send(:withdraw(book, library), branches) == model.apply(:withdraw(book, library))
      }
    }

    expect_views_to_match(model, branches)
  })
}

fn from_north(code: Code, record: Record) -> Request { Request { record, library: :north, code } }

// Steps that touch the same rows. In each pair, either the replies, the surviving titles or the
// list of loans show which step came first, or both orders end the same way.
const races: List<(Step, Step)> = [
  (:merge(:a, :b), :end_hold(from_north(:ann, :b))),
  (:merge(:a, :b), :hold(from_north(:bo, :b))),
  (:merge(:a, :b), :merge(:b, :c)),
  (:merge(:b, :c), :withdraw(:v3, :north)),
  (:merge(:a, :b), :relink(:v4, :d, :b)),
  (:withdraw(:v1, :north), :move(:v1, :upper)),
  (:withdraw(:v1, :north), :bind(:v1, [:a, :c, :d])),
  (:withdraw(:v1, :north), :withdraw(:v1, :north)),
  (:rename(:north, :school), :add_library(:loud_north)),
  (:rename(:north, :school), :hold(from_north(:bo, :b))),
]

test "two steps at once act as the model does, in one order or the other" {
  set_time_limit(10m)
  (one, other) = races[each(0..races.size)]
  expect_race_to_match(one, other)
}

// As above, once v1 has gone out to bo. Then ann waits for a and b, and bo for c.
const loan_races: List<(Step, Step)> = [
  (:lend(:a, :v2), :lend(:b, :v2)),
  (:lend(:a, :v2), :withdraw(:v2, :south)),
  (:lend(:c, :v3), :withdraw(:v2, :south)),
  (:lend(:c, :v3), :lend(:b, :v2)),
  (:lend(:a, :v2), :end_hold(from_north(:ann, :b))),
  (:lend(:a, :v2), :hold(from_north(:bo, :b))),
  (:lend(:a, :v2), :bind(:v2, [:a, :d])),
  (:lend(:b, :v2), :merge(:c, :b)),
  (:lend(:a, :v1), :take_back(:v1)),
  (:take_back(:v1), :take_back(:v1)),
  (:take_back(:v1), :withdraw(:v1, :north)),
]

test "a loan or a return and another step act as the model does, in one order or the other" {
  set_time_limit(10m)
  (one, other) = loan_races[each(0..loan_races.size)]
  expect_race_to_match(one, other, first: :lend(:a, :v1))
}

// As above, once North has a second copy of c. It may then withdraw v1, and one of v3 and v5.
const list_races: List<(Step, Step)> = [
  (:withdraw_list([:v1, :v3], :north), :withdraw_list([:v2, :v4], :south)),
  (:withdraw_list([:v1, :v3, :v5], :north), :withdraw_list([:v5, :v3, :v1], :north)),
  (:withdraw_list([:v1, :v3], :north), :withdraw(:v5, :north)),
  (:withdraw_list([:v1, :v3], :north), :lend(:b, :v2)),
  (:withdraw_list([:v1, :v3], :north), :lend(:a, :v1)),
  (:withdraw_list([:v1, :v3], :north), :relink(:v5, :c, :d)),
  (:withdraw_list([:v3, :v5], :north), :merge(:d, :c)),
  (:try_list([:v1, :v3], :north), :withdraw_list([:v5, :v1], :north)),
]

test "a list and another step act as the model does, in one order or the other" {
  set_time_limit(10m)
  (one, other) = list_races[each(0..list_races.size)]
  expect_race_to_match(one, other, first: :add_v5(:north, [:c]))
}

// Every step that could add the same link or hold as a merge of b into d: each other merge, and
// each way to put a volume or a reader on both titles.
fn rivals_of_a_merge() -> List<Step> {
  var steps: List<Step> = [
    :hold(from_north(:ann, :d)),
    :add_v5(:north, [:b, :d]),
    :relink(:v2, :a, :d),
    :bind(:v2, [:b, :d]),
  ]
  for survivor in Record.all {
    for duplicate in Record.all {
      if survivor != duplicate { steps.push(:merge(survivor, duplicate)) }
    }
  }

  steps
}

test "a merge and any rival act as the model does, in one order or the other" {
  set_time_limit(10m)
  rivals = rivals_of_a_merge()

  // With no copy of d, the merge reads little, and so Postgres is least likely to see a conflict.
  expect_race_to_match(:merge(:d, :b), rivals[each(0..rivals.size)], first: :bind(:v4, [:a]))
}

fn expect_race_to_match(one: Step, other: Step, first: Step? = none) {
  with_server(() => {
    var model = Model {}
    waiting = [from_north(:ann, :b), from_north(:bo, :c), from_north(:bo, :a), from_north(:ann, :a)]
    branches = set_up(edit model, waiting)
    if first is some(step) { expect send(step, branches) == model.apply(step) }

    (of_one, of_other) = simulate(only: [], () => {
      tasks.all(() => send(one, branches), () => send(other, branches))
    })

    survivors = Record.all.map(record => admin().get("/titles/{id_of(record)}").int_at("id"))
    lent = column(admin().get("/loans"), "items", "barcode")
    var in_order = copy model
    if in_order.apply(one) == of_one
        and in_order.apply(other) == of_other
        and in_order.work_of.map(id_of) == survivors
        and in_order.loans.map(loan => "{loan.book}") == lent {
      model = in_order
    } else {
      expect model.apply(other) == of_other
      expect model.apply(one) == of_one
    }

    expect_views_to_match(model, branches)
  })
}
