// The server against a plain model of the spec, which shares no code with it. The model moves
// nothing in a merge. It only notes that two records are one work, and works out the rest each
// time.
import server/scenarios
import ./helpers {
  admin, column, new_library, new_title, new_volume, send_contents, send_hold, send_merge,
  send_relink, send_withdrawal, with_server,
}

with scenarios

// There are few of each, so that the steps often meet.
type Library = north | south
type Record = a | b | c | d
type Code = ann | bo
type Book = v1 | v2 | v3 | v4

data Request { record: Record, library: Library, code: Code }
data Volume { book: Book, owner: Library, records: List<Record>, is_shelved: Bool = true }

data Model {
  // For each record, the one that it has been merged into, or itself.
  work_of: List<Record> = [:a, :b, :c, :d],
  requests: List<Request> = [],  // oldest first
  volumes: List<Volume> = [
    Volume { book: :v1, owner: :north, records: [:a] },
    Volume { book: :v2, owner: :south, records: [:a, :b] },
    Volume { book: :v3, owner: :north, records: [:b, :c] },
    Volume { book: :v4, owner: :south, records: [:d] },
  ],
}

fn Model.is_one_work(self, x: Record, y: Record) -> Bool { @work_of[Int(x)] == @work_of[Int(y)] }

fn Model.copies(self, record: Record) -> List<Volume> {
  @volumes.filter(
    volume => volume.is_shelved and volume.records.any(held => @is_one_work(held, record))
  )
}

fn Model.line(self, record: Record) -> List<(Library, Code)> {
  var line = List<(Library, Code)>()
  for request in @requests {
    if @is_one_work(request.record, record) { line.push_unique((request.library, request.code)) }
  }

  line
}

type Step =
  | hold(Request)
  | end_hold(Request)
  | merge(Record, Record)
  | relink(Book, Record, Record)
  | bind(Book, Record, Record)
  | withdraw(Book, Library)

// Returns the status that the server should reply with.
fn Model.apply(edit self, step: Step) -> Int {
  before = copy self
  match step {
    :hold(new) => {
      if @line(new.record).has((new.library, new.code)) { return 409 }
      @requests.push(new)
      201
    }
    :end_hold(ended) => {
      @requests.retain(request => {
        (request.library, request.code) != (ended.library, ended.code)
          or not before.is_one_work(request.record, ended.record)
      })

      if @requests == before.requests { 404 } else { 204 }
    }
    :merge(survivor, duplicate) => {
      if @is_one_work(survivor, duplicate) { return 409 }
      for record in Record.all {
        if before.is_one_work(record, duplicate) {
          @work_of[Int(record)] = before.work_of[Int(survivor)]
        }
      }

      200
    }
    :relink(book, wrong, right) => {
      if not @copies(wrong).any(volume => volume.book == book) { return 409 }
      @volumes[Int(book)].records.retain(held => not before.is_one_work(held, wrong))
      @volumes[Int(book)].records.push(right)
      200
    }
    :bind(book, first, second) => {
      if not @volumes[Int(book)].is_shelved { return 409 }
      @volumes[Int(book)].records = [first, second]
      200
    }
    :withdraw(book, library) => {
      volume = before.volumes[Int(book)]
      if volume.owner != library { return 403 }
      if not volume.is_shelved or volume.records.any(held => @copies(held).size == 1) { return 409 }
      @volumes[Int(book)].is_shelved = false
      200
    }
  }
}

// The server's ids count from 1, in the order that the test adds things.
fn id_of(record: Record) -> Int { Int(record) + 1 }

fn send(step: Step, branches: [helpers.Branch]) -> Int {
  reply = match step {
    :hold(new) => send_hold(branches[Int(new.library)], id_of(new.record), new.code.name)
    :end_hold(ended) => {
      branches[Int(ended.library)].desk.delete("/titles/{id_of(ended.record)}/holds/{ended.code}")
    }
    :merge(survivor, duplicate) => send_merge(id_of(survivor), id_of(duplicate))
    :relink(book, wrong, right) => send_relink(book.name, id_of(wrong), id_of(right))
    :bind(book, first, second) => send_contents(book.name, [id_of(first), id_of(second)])
    :withdraw(book, library) => send_withdrawal(branches[Int(library)], book.name)
  }

  reply.status()
}

fn expect_views_to_match(model: Model) {
  for record in Record.all {
    view = admin().get("/titles/{id_of(record)}")
    (copies, line) = (model.copies(record), model.line(record))
    expect view.int_at("id") == id_of(model.work_of[Int(record)])
    expect column(view, "copies", "barcode") == copies.map(volume => "{volume.book}")
    expect column(view, "copies", "owner") == copies.map(volume => "{volume.owner}")
    expect column(view, "line", "library_id") == line.map(((library, _)) => "{Int(library) + 1}")
    expect column(view, "line", "reader") == line.map(((_, code)) => "{code}")
  }
}

type Requests = List<Request> where it.size <= 8
type Steps = List<Step> where it.size <= 12

// Holds come first, so that a merge usually has lines to combine.
test "the server agrees with a plain model" (waiting: Requests, steps: Steps) {
  set_time_limit(5m)
  with_server(() => {
    var model = Model {}
    branches = Library.all.map(library => new_library(library.name))
    for record in Record.all { _ = new_title(branches[0], record.name) }
    for volume in model.volumes {
      new_volume(volume.book.name, branches[Int(volume.owner)], volume.records.map(id_of))
    }

    for request in waiting {
      expect send(:hold(request), branches) == model.apply(:hold(request))
    }

    for step in steps {
      expect send(step, branches) == model.apply(step)
      expect_views_to_match(model)
    }
  })
}
