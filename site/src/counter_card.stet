// What a counter sees of their zone.
import locale
import ../../src/teams { OwnZone }

pub view CounterCard(zone: OwnZone) {
  <section class="card stack job">
    <hgroup><p class="eyebrow">"You're counting"</p><h2>{zone.details.name}</h2></hgroup>
    <dl class="facts">
      if not zone.details.route.is_blank() {
        <dt>"Route"</dt><dd class="typed">{zone.details.route}</dd>
      }
      <dt>"Team"</dt><dd>{locale.list(zone.team.map(person => person.name))}</dd>
    </dl>
  </section>
}
