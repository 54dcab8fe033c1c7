// A count's estimates, and how they were reached.
import icons { Icon }
import ../../src/counts { Summary }
import ../../src/results { Results }
import ./count_layout { CountLayout }
import ./decoy_dots { DecoyDots }
import ./estimate_views { Headline, Working }
import ./layout { Empty }
import ./results_sheet { download_results }
import ./zone_results { Mismatches, ZoneResults }

view ResultsScreen(id: Text) at "/counts/{id}/results" in CountLayout {
  live count = await Server.counts.one(id)
  live found = await Server.results.of(id)

  if @found is some(report) {
    <Report count={@count} report={report}/>
  } else {
    <Empty title="No estimate yet">
      "It shows here once the follow-up is open and every zone has a total."
    </Empty>
  }
}

view Report(count: Summary, report: Results) {
  <Headline estimate={report.estimate} is_final={count.stage is :closed}/>
  <div class="row caveat">
    <p class="aside">
      "The low and high estimates only reflect the uncertain decoys. The wider range allows for luck in which decoys were found, but not for people who slept out of sight, so the true number may still be outside it."
    </p>
    <button class="end" on.click={download_results(count, report)}>
      <Icon name={icons.download}/>"Download CSV"
    </button>
  </div>
  <section class="card stack">
    <hgroup>
      <h2>"What the decoys said"</h2>
      <p>
        "A decoy who isn't sure, or gave no answer, is uncertain. One who wasn't at their spot is left out."
      </p>
    </hgroup>
    <DecoyDots answers={report.answers}/>
  </section>
  <Mismatches zones={report.zones}/>
  <div class="columns">
    <Working
      title="The low estimate"
      assumption="Every uncertain decoy was found."
      likely_label="Lowest likely"
      case={report.estimate.low}
    />
    <Working
      title="The high estimate"
      assumption="Every uncertain decoy was missed."
      likely_label="Highest likely"
      case={report.estimate.high}
    />
  </div>
  <h2>"Zone by zone"</h2>
  <ZoneResults zones={report.zones}/>
}
