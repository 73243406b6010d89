// Lines of text that can be shown or printed, for the record and the comparison.
import extra/tui { Run }
import ./palette

pub type Line = List<Run>

pub fn to_text(lines: [Line]) -> Text {
  lines.map(line => line.map(run => run.text).join("")).join("\n")
}

pub fn plain(text: Str) -> Line { [Run { text }] }

pub fn heading(text: Str) -> Line { [Run { text, style: palette.heading }] }

// Aligns each cell to the right of its column. One that's too wide takes the spare room of those
// after it.
pub fn columns(widths: [Int], cells: [Text]) -> Text {
  var line = "", end = 0
  for index, cell in cells {
    end += widths[index]
    line += " {cell}".pad_start(end - line.char_count())
  }

  line
}
