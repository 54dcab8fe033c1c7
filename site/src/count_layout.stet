// The heading and the tabs that go above each of a count's screens.
import locale
import router
import widgets/tabs
import ./layout { Shell }
import ./stage_views { StageSteps }
import ../../src/counts { Summary }

table Section | title: Str {
  overview    | "Overview"
  zones       | "Zones"
  decoys      | "Decoys"
  roster      | "Roster"
  results     | "Results"
}

fn sections_of(count: Summary) -> List<Section> {
  if count.is_run_by_me and count.stage.allows(:set_up) { return Section.all }
  if count.is_run_by_me { return [:overview, :zones, :decoys, :results] }
  if count.stage is :closed { [:overview, :decoys, :results] } else { [:overview] }
}

pub view CountLayout(id: Text, children: view()) at "/counts/{id}" in Shell {
  live count = await Server.counts.one(id)
  live sections = sections_of(@count)
  live section = Section.from_name(router.segments().get(2) else "") else :overview

  fn open(chosen: Section) {
    if chosen is :overview {
      router.push("/counts/{id}")
    } else {
      router.push("/counts/{id}/{chosen.name}")
    }
  }

  <title>{@count.details.name}</title>
  <header class="count-header">
    <hgroup>
      <h1>{@count.details.name}</h1>
      <p>"Night of {locale.date(@count.details.night, :full)}"</p>
    </hgroup>
    <StageSteps current={@count.stage}/>
  </header>
  if @sections.size > 1 {
    <tabs.Tabs
      id="sections"
      aria-label="Sections"
      items={@sections}
      selected={@section}
      on.select={open(value)}
    >
      view label(tab) { {tab.title} }
    </tabs.Tabs>
    <tabs.Panel id="sections" class="stack">children()</tabs.Panel>
  } else {
    children()
  }
}
