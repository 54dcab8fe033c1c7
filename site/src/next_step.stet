// Tells a coordinator what a stage is for, and lets them move on to the next.
import calls
import locale
import widgets/dialog
import ../../share/stages { Stage }
import ../../src/counts { Summary }
import ../../src/progress { Progress }
import ./progress_views { ProgressFigures }
import ./sign_in_marks { SignInWarning }
import ./still_out

data Guide { title: Str, advice: Str, button: Str, consequence: Str }

fn guide_for(stage: Stage) -> Guide? {
  match stage {
    :planning => Guide {
      title: "Get ready for the night",
      advice: "Split the city into zones, give each a team, and place decoys along their routes.",
      button: "Start the night",
      consequence: "Teams can then send their totals, and the count can no longer be deleted.",
    }
    :night => Guide {
      title: "The teams are out counting",
      advice: "In the morning, open the follow-up to ask each decoy whether they were counted.",
      button: "Open the follow-up",
      consequence: "Each decoy is emailed the form. None can be added, moved or removed after.",
    }
    :follow_up => Guide {
      title: "The decoys are answering",
      advice: "Close the count once every total is in and you've heard from all the decoys you can.",
      button: "Close the count",
      consequence: "Nothing can change afterward. Counters and decoys will see the results.",
    }
    :closed => none
  }
}

// Nobody can arrive during the follow-up, so this misses no decoy however long it's left open.
fn with_warning(consequence: Str, progress: Progress) -> Text {
  if progress.standing.stage is not :follow_up or progress.decoys_still_out.is_empty() {
    return consequence
  }

  "{consequence}\n\n{still_out.warning(progress.decoys_still_out)}"
}

pub view NextStep(count: Summary, progress: Progress) {
  live decision = calls.deciding_on(progress.standing)
  var today = locale.local_date(Clock.now())

  guide = guide_for(progress.standing.stage) else return

  <section class="card stack">
    <hgroup><h2>{guide.title}</h2><p>{guide.advice}</p></hgroup>
    <ProgressFigures count_id={count.id} progress={progress}/>
    <SignInWarning count_id={count.id}/>
    if count.stage is :planning
        and @today is some(today)
        and count.details.night < (today.plus_days(-1) else today) {
      <p class="alert warning">"This count's date has passed. Check it before you start."</p>
    }
    <div class="row">
      <button
        class="primary"
        on.click={
          if await dialog.confirm(
            "{guide.button}?",
            detail: with_warning(guide.consequence, progress),
            accept: "Yes, go ahead",
          ) {
            await Server.progress.advance(count.id, @decision.seen)
          }
        }
      >
        {guide.button}
      </button>
    </div>
  </section>
}
