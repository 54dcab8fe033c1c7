// The heading that goes above each of a count's screens.
import locale
import ./layout { Shell }
import ./stage_views { StageSteps }
import ../../src/counts

pub view CountLayout(id: Text, children: view()) at "/counts/{id}" in Shell {
  live count = await Server.counts.one(id)

  <title>{@count.details.name}</title>
  <header class="count-header">
    <hgroup>
      <h1>{@count.details.name}</h1>
      <p>"Night of {locale.date(@count.details.night, :full)}"</p>
    </hgroup>
    <StageSteps current={@count.stage}/>
  </header>
  children()
}
