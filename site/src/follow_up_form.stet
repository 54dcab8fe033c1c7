// The form that each decoy fills in on the morning after the count.
import editing { Draft }
import ../../src/replies { Response }
import ../../src/rows { Answer }
import ./answers { AnswerIcon, as_choice, hint_for }
import ./layout { LongField }

pub view FollowUp(count_id: Str, response: Response, is_open: Bool) {
  var is_changing = false

  <section class="card stack follow-up">
    if is_open and (@is_changing or response.answer is none) {
      <FollowUpForm count_id={count_id} response={response} on.close={@is_changing = false}/>
    } else if response.answer is some(answer) {
      <h2>"Thank you. Your answer is in."</h2>
      <div class="choice" role="status"><AnswerText answer={answer} detail={response.note}/></div>
      if is_open {
        <div class="row"><button on.click={@is_changing = true}>"Change my answer"</button></div>
      }
    } else {
      <p>"The count closed before you answered, so it treats you as uncertain."</p>
    }
  </section>
}

view FollowUpForm(count_id: Str, response: Response, on.close) {
  var draft = Draft.of(response)

  <form
    edits={edit @draft}
    key={count_id}
    on.submit={
      await Server.replies.send(count_id, form)
      on.close()
    }
  >
    <hgroup>
      <h2 id="question">"Did a team count you?"</h2>
      <p>
        "Being missed tells us as much as being counted. If you can't tell, please don't guess."
      </p>
    </hgroup>
    <fieldset name="answer" class="choices" aria-labelledby="question">
      for answer in Answer.all key answer {
        <label class="choice">
          <AnswerText answer={answer} detail={hint_for(answer)}/>
          <input
            type="radio"
            aria-label={as_choice(answer)}
            value={answer}
            checked={edit @draft.answer}
          />
        </label>
      }
    </fieldset>
    <LongField
      label="What happened? (optional)"
      hint="Leave out the names of people on the street. Once the count closes, its counters and decoys can read your answer and this note."
      value={edit @draft.note}
    />
    <button class="primary large">"Send my answer"</button>
    if response.answer is not none {
      <button type="button" class="ghost large" on.click={on.close()}>"Cancel"</button>
    }
  </form>
}

view AnswerText(answer: Answer, detail: Str) {
  <AnswerIcon answer={answer}/>
  <span class="two-lines">
    <strong>{as_choice(answer)}</strong><small class="typed">{detail}</small>
  </span>
}
