// A fit starts from the known answers if there are enough of them, and starts again with the rules
// as equals if the votes don't bear the result out.

import roughvote { Item, Weight, fit }
import ./helpers/invented_data { Habit, invent }
import ./helpers/shorthand { each_of, item, separate_rules, weights_of }

fn settled_weights(items: [Item]) -> List<Weight> {
  fitted = fit(2, separate_rules(4), items)
  expect fitted.is_settled
  weights_of(fitted.model)
}

// The first rule votes this often for each label, and the other three always contradict it.
fn disputes(zeros: Size, ones: Size) -> List<Item> {
  List.filled(zeros, item("0 1 1 1")) + List.filled(ones, item("1 0 0 0"))
}

fn answers_for_the_first_rule(zeros: Size, ones: Size) -> List<Item> {
  disputes(zeros, ones).map(dispute => Item { ..dispute, known: dispute.votes[0] })
}

test "the eleventh answer chooses the start, if its item has votes" {
  with_ten = disputes(1000, 1000) + answers_for_the_first_rule(5, 5)
  expect settled_weights(with_ten) == [0, 7508, 7508, 7508]
  expect settled_weights(with_ten + [item("0 1 1 1", 0)]) == [3807, 0, 0, 0]
  expect settled_weights(with_ten + [item("- - - -", each(0, 1))]) == [0, 7508, 7508, 7508]
}

test "more than one answer for every hundred checked items chooses the start" {
  answers = answers_for_the_first_rule(2, 2)
  expect settled_weights(disputes(200, 200) + answers) == [0, 6332, 6332, 6332]
  expect settled_weights(disputes(200, 199) + answers) == [2807, 0, 0, 0]

  // A lone item isn't checked, so it doesn't make up the four hundred.
  expect settled_weights(disputes(200, 199) + answers + [item("1 - - -")]) == [2807, 0, 0, 0]
}

test "a dozen known answers overrule a majority that's usually wrong" {
  habits: List<Habit> =
    [:general(0.9, 0.9), :general(0.9, 0.85)] + List.filled(3, Habit.general(0.9, 0.15))
  var world = invent([1.0, 1.0], habits, 2000, each(0..3))
  world.tell(12)
  fitted = world.fit()
  expect weights_of(fitted.model)[2..] == [0, 0, 0]
  expect world.success(fitted.model) > 0.85
}

test "a dozen fair answers still back one good rule against a majority, as do fewer in a small set" {
  (size, answers) = each((2000, 12), (50_000, 12), (300, 6))
  habits = [Habit.general(0.9, 0.9)] + List.filled(3, Habit.general(0.9, 0.15))
  var world = invent([1.0, 1.0], habits, size, each(0..3))
  world.tell(answers)
  weights = weights_of(world.fit().model)
  expect weights[0] > 1000 and weights[1..] == [0, 0, 0]
}

test "a fit that starts again gets its rounds afresh" {
  items = each_of(["0 0 0", "1 1 1"], 520)
    + each_of(["0 0 1", "0 1 0", "1 0 0", "0 1 1", "1 0 1", "1 1 0"], 160)
    + List.filled(6, item("1 1 1", 0))
    + List.filled(6, item("0 0 0", 1))
  fitted = fit(2, separate_rules(3), items)
  expect weights_of(fitted.model) == [1936; 3] and fitted.rounds == 6 and fitted.is_settled

  stopped = fit(2, separate_rules(3), items, max_rounds: 3)
  expect weights_of(stopped.model) == [1921; 3] and stopped.rounds == 3 and not stopped.is_settled
}
