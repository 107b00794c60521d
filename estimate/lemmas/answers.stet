// Proves that nothing but the answers decides how a vote on a known item counts. None of this is
// compiled.

part of estimate

// A rule's votes on the items that are known to have this label, each as one right or one wrong.
spec fn marks(items: [Item], rule: Int, label: Int) -> Record {
  item = items.last() else return Record {}
  earlier = marks(items[..items.size - 1], rule, label)
  if item.vote_of(rule) is some(vote) and item.known is some(answer) {
    earlier.with_vote(vote == label, if answer == label { 1.0 } else { 0.0 })
  } else {
    earlier
  }
}

// A rule's record against the known answers. It reads no other rule's vote, and no guess.
pub spec fn marked_record(items: [Item], rule: Int, label_count: Int) -> Record {
  combined_spec(range_list(0, label_count).map(label => marks(items, rule, label)))
}

pub proof fn every_round_keeps_the_marks(
  label_count: LabelCount,
  rules: [Rule],
  items: [Item],
  rule: Int,
  start: Start,
  rounds: Int,
) {
  require every item in items { item.vote_of(rule) is none or item.known is not none }

  spec poll = Poll.of(label_count, rules, items)
  spec attempt = Attempt { poll, start }
  claim identical(attempt.record_after(rounds, rule), marked_record(items, rule, label_count))

  round = attempt.round(rounds)
  prove every label in 0..label_count {
    identical(round.records(rule)[label], marks(items, rule, label))
  } by {
    record_is_the_marks(round, rule, label, poll.items.size)
    silent_items_have_no_marks(items, rule, label)
  }
}

proof fn record_is_the_marks(round: Round, rule: Int, label: Int, count: Int) {
  require every item in round.poll.items { item.vote_of(rule) is none or item.known is not none }
  require 0 <= count <= round.poll.items.size

  claim identical(round.record(rule, label, count), marks(round.poll.items[..count], rule, label))

  if count == 0 { return }
  record_is_the_marks(round, rule, label, count - 1)
  item = round.poll.items[count - 1]
  if item.known is some(answer) {
    prove identical(round.guess(item, label) * 1.0, if answer == label { 1.0 } else { 0.0 })
  }
}

proof fn silent_items_have_no_marks(items: [Item], rule: Int, label: Int) {
  claim identical(
    marks(items.filter(item => not item.is_silent()), rule, label),
    marks(items, rule, label),
  )

  if items.size > 0 {
    silent_items_have_no_marks(items[..items.size - 1], rule, label)
  }
}
