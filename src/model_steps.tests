// The server against the model, with one step at a time.
import random
import server/scenarios
import ./helpers { with_server }
import ./model { Book, Code, Hold, Library, Model, Record, Step, from_north }
import ./model_driver { expect_check_to_match, expect_views_to_match, send, set_up }

with scenarios

type Holds = List<Hold> where it.size <= 8
type Steps = List<Step> where it.size <= 16

// Holds come first, so that a merge usually has lines to combine.
test "the server agrees with a plain model" (waiting: Holds, steps: Steps) {
  set_time_limit(10m)
  expect_steps_to_match(waiting, steps)
}

// A plain `stet test` generates too few inputs to reach these kinds of step.
test "the server agrees with the model on volumes that are added and bound" {
  steps: List<Step> = [
    :add_v5(:south, [:c, :d, :c]),
    :bind(:v1, [:d, :b, :a]),
    :merge(:a, :d),
    :bind(:v4, [:d, :a, :c]),
    :add_v5(:north, [:a]),
  ]
  expect_steps_to_match([], steps)
}

test "the server agrees with the model on libraries that are added and renamed" {
  steps: List<Step> = [
    :add_library(:loud_north),
    :rename(:north, :loud_north),
    :rename(:north, :spaced_school),
    :rename(:south, :school),
    :add_library(:plain_school),
    :rename(:south, :north),
    :add_library(:south),
  ]
  expect_steps_to_match([from_north(:ann, :a)], steps)
}

// A generated loan is nearly always refused, so these runs also lend what the model would pull.
test "the server agrees with the model at a busy loans desk" {
  set_time_limit(10m)
  var rng = random.new(each(0..8)), model = Model {}, steps = List<Step>()
  for _ in 0..40 {
    step = desk_step(model, edit rng)
    _ = model.apply(step)
    steps.push(step)
  }

  expect_steps_to_match([], steps)
}

fn desk_step(model: Model, edit rng: random.Rng) -> Step {
  (record, other) = (Record.all[rng.below(4)], Record.all[rng.below(4)])
  (book, library) = (Book.all[rng.below(5)], Library.all[rng.below(2)])
  match rng.below(24) {
    0 => :merge(record, other)
    1 => :withdraw(book, library)
    2 => :add_v5(library, [record, other])
    3 => :bind(book, [record, other])
    4..=7 => :take_back(book)
    8..=11 => :lend(record, book)
    12..=14 if model.pulls().last() is some((hold, volume)) => :lend(hold.record, volume.book)
    else => :hold(Hold { record, library, code: Code.all[rng.below(2)] })
  }
}

// Few generated lists have a work's last two copies. So these runs bind the volumes at random, lend
// one, and then have each library try and send most of them in a random order.
test "the server agrees with the model on lists whose volumes share works" {
  set_time_limit(10m)
  var rng = random.new(each(0..24)), steps: List<Step> = [:add_v5(:north, [:a])]
  for book in Book.all {
    steps.push(:bind(book, List.filled_by(1 + rng.below(3), _ => Record.all[rng.below(4)])))
  }

  steps.push(:lend(:a, Book.all[rng.below(5)]))
  for library in Library.all {
    var books: List<Book> = copy Book.all
    rng.shuffle(edit books)
    books.truncate(4 + rng.below(2))
    steps += [:try_list(books, library), :withdraw_list(books, library)]
  }

  expect_steps_to_match([from_north(:ann, :a)], steps)
}

fn expect_steps_to_match(waiting: [Hold], steps: [Step]) {
  with_server(() => {
    var model = Model {}
    branches = set_up(edit model, waiting)
    for step in steps {
      expect send(step, branches) == model.apply(step)
      expect_views_to_match(model, branches)
    }

    // Last, each library tries to take every volume, once it and the staff have asked.
    for book in model.volumes.map(volume => volume.book) {
      for library in Library.all {
        expect_check_to_match(model, branches, model.volumes[Int(book)], none)
        expect_check_to_match(model, branches, model.volumes[Int(book)], library)
        expect send(:withdraw(book, library), branches) == model.apply(:withdraw(book, library))
      }
    }

    expect_views_to_match(model, branches)
  })
}
