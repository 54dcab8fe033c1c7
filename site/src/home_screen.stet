// The first screen lists the counts that someone has a part in.
import icons { Icon }
import locale
import ../../src/account
import ../../src/counts { Summary }
import ./count_forms { NewCountDialog }
import ./layout { Empty, Shell }
import ./stage_views { StageBadge }

view HomeScreen() at "/" in Shell {
  live all_counts = await Server.counts.list()
  live is_coordinator = await Server.account.is_coordinator()
  var is_adding = false

  <header>
    <h1>"Counts"</h1>
    if @is_coordinator {
      <button class="primary" on.click={@is_adding = true}>
        <Icon name={icons.plus}/>"Plan a count"
      </button>
    }
  </header>
  if not @all_counts.is_empty() {
    <div class="count-cards">
      for count in @all_counts { <CountCard count={count}/> }
    </div>
  } else if @is_coordinator {
    <Empty title="No counts yet">
      "Plan one, split the city into zones, and then give each volunteer a team or a decoy's spot."
    </Empty>
  } else {
    <Empty title="Thank you for volunteering">
      "A count will show here once a coordinator has given you a job in it."
    </Empty>
  }
  if @is_adding { <NewCountDialog on.close={@is_adding = false}/> }
}

view CountCard(count: Summary) {
  live address: Href = if count.stage is :closed {
    "/counts/{count.id}/results"
  } else {
    "/counts/{count.id}"
  }

  <article
    class="card count-card"
    class.night-sky={count.stage.is_under_way()}
    class.dark={count.stage.is_under_way()}
  >
    <hgroup>
      <h2><a href={@address}>{count.details.name}</a></h2>
      <p>"Night of {locale.date(count.details.night, :full)}"</p>
    </hgroup>
    <div class="row">
      <StageBadge stage={count.stage}/>
      if count.needs_my_answer {
        <span class="badge danger">"Your answer is needed"</span>
      } else if count.my_job is some(job) {
        <span class="badge primary">"You're a {job.name}"</span>
      }
      <Icon name={icons.arrow_right} class="end"/>
    </div>
  </article>
}
