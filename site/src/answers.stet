// How a decoy's answer is worded and drawn.
import icons { Icon }
import ../../src/rows { Answer }

pub table as_choice(answer: Answer) -> Str {
  :counted => "Yes, a team counted me"
  :missed  => "No, they missed me"
  :unsure  => "I'm not sure"
  :absent  => "I wasn't at my spot"
}

pub table hint_for(answer: Answer) -> Str {
  :counted => "They spoke to me, or I clearly saw them note me down."
  :missed  => "No team came by, or one passed without noticing me."
  :unsure  => "A team came near, and may or may not have counted me."
  :absent  => "I didn't get there, or I left early before any team came."
}

pub table answer_name(answer: Answer?) -> Str {
  some(:counted) => "Counted"
  some(:missed)  => "Missed"
  some(:unsure)  => "Not sure"
  some(:absent)  => "Wasn't there"
  none           => "No answer"
}

pub view AnswerIcon(answer: Answer) {
  match answer {
    :counted => <Icon name={icons.circle_check}/>
    :missed => <Icon name={icons.circle_x}/>
    :unsure => <Icon name={icons.circle_question_mark}/>
    :absent => <Icon name={icons.map_pin_off}/>
  }
}

pub view AnswerBadge(answer: Answer?) {
  <span
    class="badge"
    class.primary={answer == :counted}
    class.warning={answer == :missed}
    class.unanswered={answer is none}
  >
    {answer_name(answer)}
  </span>
}
