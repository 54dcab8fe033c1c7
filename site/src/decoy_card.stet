// What a decoy sees of their own part.
import icons { Icon }
import ../../src/counts { Summary }
import ../../src/decoys { ListedDecoy }
import ./check_in_card { CheckInCard }
import ./follow_up_form { FollowUp }

pub view DecoyCard(count: Summary, decoy: ListedDecoy) {
  if count.stage is :follow_up | :closed {
    <FollowUp count_id={count.id} response={decoy.response} is_open={count.stage.allows(:answer)}/>
  }
  <section class="card stack job">
    <hgroup>
      <p class="eyebrow">"Your spot as a decoy, in {decoy.zone_name}"</p>
      <h2 class="typed">{decoy.position.spot}</h2>
    </hgroup>
    if count.stage is :planning | :night { <Instructions/> }
    if count.stage is not :closed {
      <p class="aside">
        <Icon name={icons.eye_off}/>"Counters can't see this. Please don't tell them."
      </p>
    }
  </section>

  if count.stage.is_under_way() {
    <CheckInCard
      stage={count.stage}
      count_id={count.id}
      position={decoy.position}
      heard={decoy.last_heard}
    />
  }
}

view Instructions() {
  <ul class="instructions">
    <li>"Stay at your spot for the hours of the count, unless you feel unsafe."</li>
    <li>"Don't hide from a team, and don't wave one over."</li>
    <li>"Watch whether they count you. We'll ask you here in the morning."</li>
  </ul>
}
