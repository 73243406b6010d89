// The table that compares the tries, a row for each.
import ./barn { standard_weight }
import ./layout { Line, columns, heading, plain }
import ./tries { Setup, Try }
import ./words { pounds }

pub fn lines(tries: [Try]) -> List<Line> {
  // Each has room for its largest figure, and they leave the 80th column for the scroll bar.
  widths = [6, 6, 8, 6, 8, 6, 13, 6, 7, 8, 5]
  var rows: List<Line> = [
    heading(columns(widths, ["", "", "moves", "open", "fence", "hay", "short"])),
    heading(columns(widths, [
      "Try ", "goats", "every", "gates", "ft", "bales", "lb", "grass", "clover", "bramble", "bare",
    ])),
  ]
  for index, past_try in tries {
    Setup { goats, open_gates, .. } = past_try.usual
    star = if past_try.has_varied { "*" } else { " " }
    moves = moves_every(past_try.usual)
    var cells: List<Text> = ["{index + 1}{star}", "{goats}", moves, "{open_gates}"]
    cells += [past_try.fence.with_commas(), "{past_try.bales}", pounds(past_try.shortfall)]
    cells += past_try.cover.percents().map(percent => "{percent}%")
    rows.push(plain(columns(widths, cells)))
    details = second_line(past_try)
    if not details.is_empty() { rows.push(plain(" ".repeat(widths[0] + 1) + details)) }
  }

  if tries.any(past_try => past_try.has_varied) {
    rows.push(
      plain("* Goats, routine or open gates changed. Each shows as it was on the most days.")
    )
  }

  rows + [plain("")]
}

// This is empty if the try has none.
fn second_line(past_try: Try) -> Text {
  var parts = List<Text>()
  if past_try.has_used_feed_or_rest {
    Setup { days_of_feed, days_of_rest, .. } = past_try.usual
    parts.push("feed number {days_of_feed}, rest number {days_of_rest}")
  }

  if past_try.weights is some(weights) {
    is_mixed = weights.lightest != weights.heaviest
    if is_mixed or weights.lightest != standard_weight { parts.push("bales of {weights.range()}") }

    // A count and a range don't say how much hay that was.
    if is_mixed { parts.push("{weights.total.with_commas()} lb in all") }
  }

  parts.join(", ")
}

fn moves_every(setup: Setup) -> Text {
  if setup.days_between_moves > 0 { return "{setup.days_between_moves}d" }
  if setup.days_of_feed > 0 { "by feed" } else { "by hand" }
}
