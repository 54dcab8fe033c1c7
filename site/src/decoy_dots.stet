// Draws one dot for each decoy, by their answer.
import ../../src/results { AnswerCounts }

table Kind | label: Str {
  counted  | "counted"
  unsure   | "not sure"
  silent   | "with no answer"
  missed   | "missed"
  absent   | "not at their spot"
}

fn how_many(answers: AnswerCounts, kind: Kind) -> Int {
  match kind {
    :counted => answers.counted
    :unsure => answers.unsure
    :silent => answers.silent
    :missed => answers.missed
    :absent => answers.absent
  }
}

pub view DecoyDots(answers: AnswerCounts) {
  <div class="dots" aria-hidden="true">
    for kind in Kind.all key kind {
      for i in 0..how_many(answers, kind) key i { <span class="dot {kind.name}"></span> }
    }
  </div>
  <ul class="legend">
    for kind in Kind.all if how_many(answers, kind) > 0 key kind {
      <li><span class="dot {kind.name}"></span>"{how_many(answers, kind)} {kind.label}"</li>
    }
  </ul>
}
