// The buttons that take the skyline's counts away.
import browser
import ./copying
import ./session
import ./tally

live births = session.world.experiment.figure.births

fn download_table() {
  lineage = session.world.lineage
  families = lineage.census(session.world.experiment.plan).map(((family, _)) => family)
  text = tally.table_text(@births, lineage.families, families)
  Files.download(File([text], "toothpick-counts.csv", type: "text/csv"))
}

pub view Counts() {
  live is_empty = @births.is_empty()

  <div class="counts" role="group" aria-label="Counts">
    <button
      class="ghost small"
      disabled={@is_empty}
      on.click={copying.copy_text("Births", tally.sequence(@births))}
    >
      "Copy births"
    </button>
    <button
      class="ghost small"
      disabled={@is_empty}
      on.click={copying.copy_text("Totals", tally.sequence(tally.totals(@births)))}
    >
      "Copy totals"
    </button>
    <button class="ghost small" disabled={@is_empty} on.click={download_table()}>
      "Download table"
    </button>
  </div>
}
