// The server against the model, with two steps sent at once.
import tasks
import server/scenarios
import ./helpers { admin, column, with_server }
import ./model { Model, Record, Step, from_north, id_of }
import ./model_driver { expect_views_to_match, send, set_up }

with scenarios

// Steps that touch the same rows. In each pair, either the replies, the surviving titles or the
// list of loans show which step came first, or both orders end the same way.
const races: List<(Step, Step)> = [
  (:merge(:a, :b), :end_hold(from_north(:ann, :b))),
  (:merge(:a, :b), :hold(from_north(:bo, :b))),
  (:merge(:a, :b), :merge(:b, :c)),
  (:merge(:b, :c), :withdraw(:v3, :north)),
  (:merge(:a, :b), :relink(:v4, :d, :b)),
  (:withdraw(:v1, :north), :move(:v1, :upper)),
  (:withdraw(:v1, :north), :bind(:v1, [:a, :c, :d])),
  (:withdraw(:v1, :north), :withdraw(:v1, :north)),
  (:rename(:north, :school), :add_library(:loud_north)),
  (:rename(:north, :school), :hold(from_north(:bo, :b))),
]

test "two steps at once act as the model does, in one order or the other" {
  set_time_limit(10m)
  (one, other) = races[each(0..races.size)]
  expect_race_to_match(one, other)
}

// As above, once v1 has gone out to bo. Then ann waits for a and b, and bo for c.
const loan_races: List<(Step, Step)> = [
  (:lend(:a, :v2), :lend(:b, :v2)),
  (:lend(:a, :v2), :withdraw(:v2, :south)),
  (:lend(:c, :v3), :withdraw(:v2, :south)),
  (:lend(:c, :v3), :lend(:b, :v2)),
  (:lend(:a, :v2), :end_hold(from_north(:ann, :b))),
  (:lend(:a, :v2), :hold(from_north(:bo, :b))),
  (:lend(:a, :v2), :bind(:v2, [:a, :d])),
  (:lend(:b, :v2), :merge(:c, :b)),
  (:lend(:a, :v1), :take_back(:v1)),
  (:take_back(:v1), :take_back(:v1)),
  (:take_back(:v1), :withdraw(:v1, :north)),
]

test "a loan or a return and another step act as the model does, in one order or the other" {
  set_time_limit(10m)
  (one, other) = loan_races[each(0..loan_races.size)]
  expect_race_to_match(one, other, first: :lend(:a, :v1))
}

// As above, once North has a second copy of c. It may then withdraw v1, and one of v3 and v5.
const list_races: List<(Step, Step)> = [
  (:withdraw_list([:v1, :v3], :north), :withdraw_list([:v2, :v4], :south)),
  (:withdraw_list([:v1, :v3, :v5], :north), :withdraw_list([:v5, :v3, :v1], :north)),
  (:withdraw_list([:v1, :v3], :north), :withdraw(:v5, :north)),
  (:withdraw_list([:v1, :v3], :north), :lend(:b, :v2)),
  (:withdraw_list([:v1, :v3], :north), :lend(:a, :v1)),
  (:withdraw_list([:v1, :v3], :north), :relink(:v5, :c, :d)),
  (:withdraw_list([:v3, :v5], :north), :merge(:d, :c)),
  (:try_list([:v1, :v3], :north), :withdraw_list([:v5, :v1], :north)),
]

test "a list and another step act as the model does, in one order or the other" {
  set_time_limit(10m)
  (one, other) = list_races[each(0..list_races.size)]
  expect_race_to_match(one, other, first: :add_v5(:north, [:c]))
}

// Every step that could add the same link or hold as a merge of b into d: each other merge, and
// each way to put a volume or a reader on both titles.
fn rivals_of_a_merge() -> List<Step> {
  var steps: List<Step> = [
    :hold(from_north(:ann, :d)),
    :add_v5(:north, [:b, :d]),
    :relink(:v2, :a, :d),
    :bind(:v2, [:b, :d]),
  ]
  for survivor in Record.all {
    for duplicate in Record.all {
      if survivor != duplicate { steps.push(:merge(survivor, duplicate)) }
    }
  }

  steps
}

test "a merge and any rival act as the model does, in one order or the other" {
  set_time_limit(10m)
  rivals = rivals_of_a_merge()

  // With no copy of d, the merge reads little, and so Postgres is least likely to see a conflict.
  expect_race_to_match(:merge(:d, :b), rivals[each(0..rivals.size)], first: :bind(:v4, [:a]))
}

fn expect_race_to_match(one: Step, other: Step, first: Step? = none) {
  with_server(() => {
    var model = Model {}
    waiting = [from_north(:ann, :b), from_north(:bo, :c), from_north(:bo, :a), from_north(:ann, :a)]
    branches = set_up(edit model, waiting)
    if first is some(step) { expect send(step, branches) == model.apply(step) }

    (of_one, of_other) = simulate(only: [], () => {
      tasks.all(() => send(one, branches), () => send(other, branches))
    })

    survivors = Record.all.map(record => admin().get("/titles/{id_of(record)}").int_at("id"))
    lent = column(admin().get("/loans"), "items", "barcode")
    var in_order = copy model
    if in_order.apply(one) == of_one
        and in_order.apply(other) == of_other
        and in_order.work_of.map(id_of) == survivors
        and in_order.loans.map(loan => "{loan.book}") == lent {
      model = in_order
    } else {
      expect model.apply(other) == of_other
      expect model.apply(one) == of_one
    }

    expect_views_to_match(model, branches)
  })
}
