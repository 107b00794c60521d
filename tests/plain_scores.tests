// A slow, obvious version of scorecards and calibrating. It calls none of the package's code.

import roughvote { Bar, Label, LabelCounts, MixUp, RuleCounts, Scorecard, Verdict }
import ./helpers/scoring_inputs { Exam }
import ./helpers/small_inputs { Bars, label_count }
import ./plain

data Marked { answer: Label, verdict: Verdict }

fn Marked.got(self, label: Label, by_at_least: Int = 0) -> Bool {
  @verdict is :labeled(given, margin) and given == label and margin >= by_at_least
}

fn mark(exam: Exam, bars: Bars?, min_margin: Int) -> List<Marked> {
  exam.questions.filter_map(question => {
    verdict = plain.verdict(question.voters, exam.starts, bars, exam.quorum, min_margin)
    question.answer.map(answer => Marked { answer, verdict })
  })
}

pub fn scorecard(exam: Exam, min_margin: Int) -> Scorecard {
  marked = mark(exam, exam.bars, min_margin)
  labels = List.filled_by(label_count, label => {
    own = marked.filter(item => item.answer == label)
    LabelCounts {
      items: own.size,
      right: own.count(item => item.got(label)),
      wrong: own.count(item => item.verdict is :labeled(given, _) and given != label),
      too_close: own.count(item => item.verdict is :too_close(_)),
      no_votes: own.count(item => item.verdict is :no_votes),
      given: marked.count(item => item.got(label)),
    }
  })

  var mix_ups = List<MixUp>()
  for count in reverse 1..=marked.size {
    for answer in 0..label_count {
      for label in 0..label_count {
        if label != answer
            and marked.count(item => item.answer == answer and item.got(label)) == count {
          mix_ups.push(MixUp { answer, label, count })
        }
      }
    }
  }

  rules = List.filled_by(exam.rules.size, at => {
    voted =
      exam.questions.filter(item => item.answer is not none and item.voters[at].vote is not none)
    right = voted.count(item => item.voters[at].vote == item.answer)
    RuleCounts { name: "rule", right, wrong: voted.size - right }
  })

  Scorecard { skipped: exam.questions.size - marked.size, labels, mix_ups, rules }
}

pub fn bars(exam: Exam, wanted: [Int], min_items: Int) -> List<Bar> {
  marked = mark(exam, none, 0)
  List.filled_by(label_count, label => {
    if wanted[label] == 0 { return Bar.at_least(0) }
    var passing = List<Int>()
    for candidate in marked {
      :labeled(given, margin) = candidate.verdict else continue
      if given != label { continue }
      reaching = marked.filter(item => item.got(label, margin))
      right = reaching.count(item => item.answer == label)
      if reaching.size >= min_items and right * 100 / reaching.size >= wanted[label] {
        passing.push(margin)
      }
    }

    if passing.min() is some(margin) { :at_least(margin) } else { :closed }
  })
}
