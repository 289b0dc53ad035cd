// A plain model of the spec, which shares no code with the server. The model moves no hold or copy
// in a merge. It notes that two records are one work, and works out the rest later.
//
// model_driver.tests has the server take the same steps. The two are compared on one step at a time
// in model_steps.tests, and on two at once in model_races.tests.
import json

// ## The depot

// There are few of each, so that the steps often meet.
pub type Library = north | south
pub type Record = a | b | c | d
pub type Code = ann | bo
pub type Book = v1 | v2 | v3 | v4 | v5
pub type Tray = upper | lower
pub type Contents = List<Record> where 1 <= it.size <= 5
pub type Books = List<Book> where it.size <= 6

// Ways to write a library's name. Those with the same `meaning` are one name.
pub table Spelling | written: Str             | meaning: Str {
  north            | "north"                  | "north"
  loud_north       | " NORTH\t"               | "north"
  south            | "south"                  | "south"
  school           | "École Sud"              | "école sud"
  spaced_school    | "e\u{301}cole\u{a0} sud" | "école sud"
  plain_school     | "Ecole Sud"              | "ecole sud"
}

pub data Hold { record: Record, library: Library, code: Code }

pub fn from_north(code: Code, record: Record) -> Hold { Hold { record, library: :north, code } }

pub data Volume {
  book: Book,
  owner: Library,
  records: List<Record>,
  tray: Text = "T1",
  is_withdrawn: Bool = false,
}

pub data Loan { book: Book, hold: Hold }

pub data Model {
  // For each record, the one that it has been merged into, or itself.
  work_of: List<Record> = [:a, :b, :c, :d],
  holds: List<Hold> = [],                    // oldest first
  loans: List<Loan> = [],                    // those that aren't returned, oldest first
  names: List<Spelling> = [:north, :south],  // each library's, including any that are added

  // Only v3's third work keeps it in the depot. v5 has yet to arrive.
  volumes: List<Volume> = [
    Volume { book: :v1, owner: :north, records: [:a] },
    Volume { book: :v2, owner: :south, records: [:a, :b] },
    Volume { book: :v3, owner: :north, records: [:a, :b, :c] },
    Volume { book: :v4, owner: :south, records: [:d] },
  ],
}

pub fn Model.work(self, record: Record) -> Record { @work_of[Int(record)] }

// Each work once, in the order that they're bound.
pub fn Model.works_in(self, volume: Volume) -> List<Record> {
  Set.of(volume.records.map(record => @work(record))).keys()
}

pub fn Model.copies(self, record: Record) -> List<Volume> {
  @volumes.filter(volume => not volume.is_withdrawn and @works_in(volume).has(@work(record)))
}

pub fn Model.is_out(self, book: Book) -> Bool { @loans.any(loan => loan.book == book) }

fn Hold.reader(self) -> (Library, Code) { (@library, @code) }

pub fn Model.line(self, record: Record) -> List<(Library, Code)> {
  var line = List<(Library, Code)>()
  for hold in @holds {
    if @work(hold.record) == @work(record) { line.push_unique((hold.library, hold.code)) }
  }

  line
}

pub fn Model.last_copy_of(self, volume: Volume) -> List<Record> {
  if volume.is_withdrawn { return [] }
  @works_in(volume)
    .filter(work => @copies(work).all(other => other == volume or @is_out(other.book)))
}

pub fn Model.why_it_stays(self, volume: Volume, asker: Library) -> Text? {
  if volume.owner != asker { return "not_owner" }
  if volume.is_withdrawn { return "already_withdrawn" }
  if @is_out(volume.book) { return "on_loan" }
  if not @last_copy_of(volume).is_empty() { return "last_copy" }
  none
}

// Where the title's first reader is among all of the holds.
fn Model.first_hold(self, record: Record) -> Int? {
  @holds.find_where(hold => @work(hold.record) == @work(record))
}

fn Model.why_not_lent(self, volume: Volume, record: Record) -> Text? {
  if volume.is_withdrawn { return "already_withdrawn" }
  if @is_out(volume.book) { return "on_loan" }
  if not @works_in(volume).has(@work(record)) { return "not_linked" }

  first = @first_hold(record) else return "nobody_waiting"
  for earlier in @holds[..first] {
    is_needed = @last_copy_of(volume).has(@work(earlier.record))
    if is_needed and earlier.reader() != @holds[first].reader() { return "earlier_reader" }
  }

  none
}

// Each title's first hold, if it could be served now, with the copy to fetch.
pub fn Model.pulls(self) -> List<(Hold, Volume)> {
  var pulls = List<(Hold, Volume)>()
  for at, hold in @holds {
    if @first_hold(hold.record) != at { continue }
    allowed = @volumes.filter(volume => @why_not_lent(volume, hold.record) is none)
    best = allowed.min_by(volume => (@works_in(volume).size, Int(volume.book))) else continue
    pulls.push((hold, best))
  }

  pulls
}

// The server's ids count from 1, in the order that the test adds things.
pub fn id_of(record: Record) -> Int { Int(record) + 1 }

// ## Steps

pub type Step =
  | hold(Hold)
  | end_hold(Hold)
  | merge(Record, Record)
  | add_v5(Library, Contents)
  | move(Book, Tray)
  | relink(Book, Record, Record)
  | bind(Book, Contents)
  | withdraw(Book, Library)
  | withdraw_list(Books, Library)
  | try_list(Books, Library)
  | lend(Record, Book)
  | take_back(Book)
  | add_library(Spelling)
  | rename(Library, Spelling)

pub data Refused is json.Json { barcode: Text, reason: Text, last_copy_of: List<Int>? = none }
pub data Report is json.Json { withdrawn: List<Text>, refused: List<Refused> }

// What a step's reply says.
pub type Outcome =
  | done(status: Int)
  | placed(place: Int)
  | merged(id: Int, dropped_holds: Int)
  | relinked(left_without_copies: List<Int>)
  | lent(library_id: Int, reader: Text, title_id: Int, served_holds: Int)
  | reported(Report)
  | not_found
  | refused(status: Int, code: Text)

pub fn Model.apply(edit self, step: Step) -> Outcome {
  if step is :move(book, _) | :relink(book, _, _) | :bind(book, _) {
    volume = @volumes.get(Int(book)) else return :not_found
    if volume.is_withdrawn { return :refused(409, "already_withdrawn") }
    if @is_out(book) and step is not :move(_, _) { return :refused(409, "on_loan") }
  }

  before = copy self
  match step {
    :hold(new) => {
      if @line(new.record).has((new.library, new.code)) { return :refused(409, "already_in_line") }
      @holds.push(new)
      :placed(@line(new.record).size)
    }
    :end_hold(ended) => {
      @holds.retain(hold => {
        (hold.library, hold.code) != (ended.library, ended.code)
          or before.work(hold.record) != before.work(ended.record)
      })

      if @holds == before.holds { :not_found } else { :done(204) }
    }
    :merge(survivor, duplicate) => @merge(before.work(survivor), before.work(duplicate))
    :add_v5(owner, records) => {
      if @volumes.any(volume => volume.book == :v5) { return :refused(409, "barcode_taken") }
      @volumes.push(Volume { book: :v5, owner, records })
      :done(201)
    }
    :move(book, tray) => {
      @volumes[Int(book)].tray = tray.name
      :done(200)
    }
    :relink(book, wrong, right) => {
      var works = @works_in(@volumes[Int(book)])
      at = works.find(@work(wrong)) else return :refused(409, "not_linked")
      works[at] = right
      @rebind(book, works)
    }
    :bind(book, records) => @rebind(book, records)
    :withdraw(book, library) => {
      volume = before.volumes.get(Int(book)) else return :not_found
      if @why_it_stays(volume, library) is some(reason) {
        return :refused(if reason == "not_owner" { 403 } else { 409 }, reason)
      }

      @volumes[Int(book)].is_withdrawn = true
      :done(200)
    }
    :withdraw_list(books, library) => @withdraw_list(books, library)
    :try_list(books, library) => {
      var rehearsal = copy self
      rehearsal.withdraw_list(books, library)
    }
    :lend(record, book) => @lend(record, book)
    :take_back(book) => {
      if Int(book) >= @volumes.size { return :not_found }
      if not @is_out(book) { return :refused(409, "not_on_loan") }
      @loans.retain(loan => loan.book != book)
      :done(200)
    }
    :add_library(name) => @set_names(before.names + [name], :done(201))
    :rename(library, name) => {
      var names = copy before.names
      names[Int(library)] = name
      @set_names(names, :done(200))
    }
  }
}

// The library checks and withdraws the volumes one at a time.
fn Model.withdraw_list(edit self, books: [Book], library: Library) -> Outcome {
  if books.is_empty() { return :done(400) }

  var report = Report { withdrawn: [], refused: [] }
  for at, book in books {
    if books[..at].has(book) { continue }
    volume = @volumes.get(Int(book)) else {
      report.refused.push(Refused { barcode: book.name, reason: "unknown_volume" })
      continue
    }

    if @why_it_stays(volume, library) is some(reason) {
      works = if reason == "last_copy" { some(@last_copy_of(volume).map(id_of)) } else { none }
      report.refused.push(Refused { barcode: book.name, reason, last_copy_of: works })
    } else {
      @volumes[Int(book)].is_withdrawn = true
      report.withdrawn.push(book.name)
    }
  }

  :reported(report)
}

fn Model.lend(edit self, record: Record, book: Book) -> Outcome {
  before = copy self
  volume = before.volumes.get(Int(book)) else return :refused(422, "unknown_volume")
  if @why_not_lent(volume, record) is some(reason) { return :refused(409, reason) }

  (library, code) = @line(record)[0]
  served = @works_in(volume).filter(work => @line(work).has((library, code)))
  @holds.retain(hold => {
    hold.reader() != (library, code) or not served.has(before.work(hold.record))
  })

  @loans.push(Loan { book, hold: Hold { record, library, code } })
  :lent(Int(library) + 1, code.name, id_of(@work(record)), served.size)
}

// Any change of names goes ahead, unless it would leave two libraries with one.
fn Model.set_names(edit self, names: [Spelling], outcome: Outcome) -> Outcome {
  if Set.of(names.map(name => "{name.meaning}")).size < names.size {
    return :refused(409, "name_taken")
  }

  @names = names
  outcome
}

fn Model.merge(edit self, survivor: Record, duplicate: Record) -> Outcome {
  if survivor == duplicate { return :refused(409, "same_title") }

  before = copy self
  @work_of = before.work_of.map(work => if work == duplicate { survivor } else { work })

  // A volume that held both lists the work where the survivor was.
  for edit volume in @volumes {
    if before.works_in(volume).has(survivor) {
      volume.records.retain(held => before.work(held) != duplicate)
    }
  }

  places = before.line(survivor).size + before.line(duplicate).size
  :merged(id_of(survivor), places - @line(survivor).size)
}

fn Model.rebind(edit self, book: Book, records: [Record]) -> Outcome {
  with_copies = Record.all.filter(work => @work(work) == work and not @copies(work).is_empty())
  @volumes[Int(book)].records = records
  :relinked(with_copies.filter(work => @copies(work).is_empty()).map(id_of))
}
