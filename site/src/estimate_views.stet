// The low and the high estimate, the wider range that allows for chance, and the working for each.
import locale
import ../../share/estimate { Case, Estimate, Likely }

pub view Headline(estimate: Estimate, is_final: Bool) {
  // Both bars are drawn to the scale of the longer one.
  live widest =
    max(1, max(estimate.low.people else 0, estimate.high.people else estimate.high.seen))

  <section class="headline night-sky dark">
    <hgroup>
      <p class="eyebrow">
        if is_final { "Final estimate" } else { "Provisional, until the count closes" }
      </p>
      <h2>"People on the streets that night"</h2>
    </hgroup>
    <Figure label="Low estimate" case={estimate.low} widest={@widest}/>
    <Figure label="High estimate" case={estimate.high} widest={@widest}/>
    <div class="likely">
      <p class="eyebrow">"Allowing for chance"</p>
      <dl>
        <Line label="Lowest likely">{figure_text(estimate.low.likely.people)}</Line>
        <Line label="Highest likely">{figure_text(estimate.high.likely.people)}</Line>
      </dl>
      if estimate.high.people is not none and estimate.high.likely.people is none {
        <p class="why-none">"Too few decoys were counted to give a highest likely figure."</p>
      }
    </div>
  </section>
}

fn figure_text(people: Int?) -> Text { people?.with_commas() else "No figure" }

view Figure(label: Str, case: Case, widest: Int) {
  live missed = (case.people else case.seen) - case.seen

  <div class="figure">
    <p class="figure-value">
      <span class="eyebrow">{label}</span>
      match case.people {
        some(people) => <strong>{people.with_commas()}</strong>
        none => <em>"No figure"</em>
      }
    </p>
    <div>
      <div class="bar" aria-hidden="true">
        <div class="seen" style.width="{percent_of(case.seen, widest)}%"></div>
        <div class="unseen" style.width="{percent_of(@missed, widest)}%"></div>
      </div>
      <p class="bar-caption">
        <span>"{case.seen.with_commas()} seen by the teams"</span>
        if case.people is none {
          <span>"No decoy was found in this case, so it can't be scaled up."</span>
        } else {
          <span class="lamp">"about {@missed.with_commas()} missed"</span>
        }
      </p>
    </div>
  </div>
}

fn percent_of(part: Int, whole: Int) -> F64 { F64(part * 1_000 / whole) / 10.0 }

pub view Working(title: Str, assumption: Str, likely_label: Str, case: Case) {
  <section class="card stack">
    <hgroup><h2>{title}</h2><p>{assumption}</p></hgroup>
    <dl class="working">
      <Line label="The teams' totals">{case.reported.with_commas()}</Line>
      <Line label="Decoys in those totals">"− {case.reported - case.seen}"</Line>
      <Line label="People seen" class="sum">{case.seen.with_commas()}</Line>
      if case.people is some(people) {
        share = locale.percent(F64(case.found) / F64(case.decoys))
        <Line label="Share of decoys found ({share})">"÷ {case.found}/{case.decoys}"</Line>
        <Line label="Estimate" class="sum">{people.with_commas()}</Line>
      } else {
        <Line label="Decoys found">"0 of {case.decoys}"</Line>
        <Line label="Estimate" class="sum">"No figure"</Line>
      }
    </dl>
    <LikelyWorking label={likely_label} case={case}/>
  </section>
}

view LikelyWorking(label: Str, case: Case) {
  likely = case.likely

  <dl class="working-likely">
    <Line label="Allowance for chance">{likely.allowance.with_noun("decoy", "decoys")}</Line>
    if likely.people is not none {
      <Line label="As if {luck_text(case)} had been found">
        "{case.seen.with_commas()} ÷ {likely.found}/{case.decoys}"
      </Line>
    } else if case.people is not none {
      <Line label="As if none had been found">"0 of {case.decoys}"</Line>
    }
    <Line label={label} class="sum">{figure_text(likely.people)}</Line>
  </dl>
}

// There may have been too few decoys left to add the whole allowance.
fn luck_text(case: Case) -> Text {
  Likely { allowance, found, .. } = case.likely
  if found == case.decoys { return "all" }
  if found > case.found { "{allowance} more" } else { "{allowance} fewer" }
}

view Line(label: Str, children: view(), ...div) {<div ...><dt>{label}</dt><dd>children()</dd></div>}
