// Writes a forecast out.
part of report

pub fn forecast_report(ahead: Forecast) -> Text {
  queue = ahead.queue()
  title = "Forecast for {duration(ahead.minutes)}, if no jobs arrive and each uses its whole limit"
  rows = "{title}:\n{indented(ahead.rows().map(row => row_cells(row, queue)))}"
  totals = ahead.totals() else return rows
  "{rows}\n{totals_text(totals)}"
}

fn row_cells(row: Row, queue: Queue) -> List<Text> {
  cells: List<Text> = [
    queue.waiting[row.job].name,
    "old {when(row.first_fit)}",
    "new {when(row.chosen)}",
  ]
  :starts(start) = row.chosen else return cells
  after = if row.after.is_empty() { "" } else { " after {row.after.join(", ")}" }
  cells + ["on {names(queue, start.machines)}{after}"]
}

fn when(outcome: Outcome) -> Text {
  match outcome {
    :starts(start) => if start.at == 0 { "now" } else { "in {duration(start.at)}" }
    :later => "later"
    :too_large => "never"
  }
}

fn totals_text(totals: Totals) -> Text {
  (sooner, later) = (totals.sooner.with_noun("job"), totals.later.with_noun("job"))
  tally_line("Old choice", totals.first_fit)
    + tally_line("New choice", totals.chosen)
    + "The new choice starts {sooner} sooner and {later} later.\n"
}

fn tally_line(title: Str, tally: Tally) -> Text {
  unit = if tally.idle_core_minutes == 1 { "core-minute" } else { "core-minutes" }
  idle = "{tally.idle_core_minutes.text().with_commas()} {unit}"
  "{title}: {tally.started.with_noun("job")} started, {idle} idle while jobs wait\n"
}
