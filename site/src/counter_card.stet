// What a counter sees of their zone.
import locale
import widgets/toasts
import ../../src/counts { Summary }
import ../../src/teams { OwnZone }
import ./total_form { TotalForm }

pub view CounterCard(count: Summary, zone: OwnZone) {
  <section class="card stack job">
    <hgroup><p class="eyebrow">"Your zone"</p><h2>{zone.details.name}</h2></hgroup>
    <dl class="facts">
      if not zone.details.route.is_blank() {
        <dt>"Route"</dt><dd class="typed">{zone.details.route}</dd>
      }
      <dt>"Team"</dt><dd>{locale.list(zone.team.map(person => person.name))}</dd>
    </dl>
    if count.stage is :planning {
      <p class="muted">"You can send your team's total here once the night has started."</p>
    }
  </section>
  if count.stage.allows(:send_total) { <TotalCard count_id={count.id} zone={zone}/> }
}

view TotalCard(count_id: Str, zone: OwnZone) {
  <section class="card stack">
    <hgroup>
      <h2>"How many people did your team count?"</h2>
      <p>
        "Send one total for the whole zone. Include everyone, even someone who might be a decoy."
      </p>
    </hgroup>
    <TotalForm
      count_id={count_id}
      zone_id={zone.id}
      sent={zone.total}
      on.done={toasts.show("Your total is in. Thank you.", kind: :success)}
    />
  </section>
}
