// Sorts text messages into ham and spam with a few rules of thumb and two known answers.

import roughvote { Item, Label, Rule, Verdict }

type Kind = ham | spam

// The first two rules come from one list of words, so they share a group.
const rules: List<Rule> = [
  Rule { name: "says prize", group: "word list" },
  Rule { name: "says free", group: "word list" },
  Rule { name: "has a link", group: "links" },
  Rule { name: "shouts", group: "tone" },
  Rule { name: "asks", group: "questions" },
  Rule { name: "length", group: "length" },
]

// There's one vote for each rule, in the same order.
fn item_for(message: Str, known: Kind? = none) -> Item {
  votes = [
    vote_if(message.contains("prize"), :spam),
    vote_if(message.contains("free"), :spam),
    vote_if(message.contains("www."), :spam),
    vote_if(message.contains("!!"), :spam),
    vote_if(message.ends_with("?"), :ham),
    vote_if(message.size < 25, :ham) else vote_if(message.size > 40, :spam),
  ]

  Item { votes, known: known.map(kind => Int(kind)) }
}

fn vote_if(applies: Bool, kind: Kind) -> Label? {
  if applies { Int(kind) } else { none }
}

const messages: List<(Text, Kind?)> = [
  ("Claim your prize today at www.winners.example!!", :spam),
  ("Are you free for lunch?", :ham),
  ("A free prize is waiting at www.gifts.example", none),
  ("Get free ringtones from www.tones.example now", none),
  ("You have been chosen for a cash prize, reply YES!!", none),
  ("Cheap watches at www.deals.example, today only!!", none),
  ("Final notice, your prize expires at midnight", none),
  ("Home soon?", none),
  ("Did you feed the cat?", none),
  ("We won the match!!", none),
  ("Is Friday free?", none),
  ("Happy birthday!!", none),
  ("Can you call me back?", none),
  ("See you at six", none),
]

fn describe(verdict: Verdict) -> Text {
  match verdict {
    :known(label) => "{Kind.all[label]}, as given"
    :labeled(label, margin) => "{Kind.all[label]}, by {margin}"
    :too_close(margin) => "too close, at {margin}"
    :no_votes => "no votes"
  }
}

fn main() {
  min_margin = 2000  // This asks for odds of about 4 to 1.
  items = messages.map(((message, known)) => item_for(message, known))
  fitted = roughvote.fit(Kind.all.size, rules, items)
  if not fitted.is_settled { Log.line("the estimates hadn't settled") }

  Console.print("rule         accuracy   weight coverage conflict decisive")
  for at, report in fitted.model.report(items, min_margin) {
    weight = Int(fitted.model.rules[at].weight)
    counts = [weight, report.coverage, report.conflicts, report.decisive]
    cells = [fitted.accuracies[at].to_fixed(2)] + counts.map(count => "{count}")
    Console.print(report.name.pad_end(12) + cells.map(cell => cell.pad_start(9)).join(""))
  }

  Console.print("")
  for message in [
    "Collect a free prize at www.lucky.example",
    "Dinner tonight?",
    "Try www.maps.example",
    "The train is running late again",
  ] {
    verdict = fitted.model.label(item_for(message), min_margin)
    Console.print("{message.pad_end(43)}{describe(verdict)}")
  }
}
