// The match at a glance, with a row for each crossing.
import ./cards { Place }
import ./marks { Memory }
import ./narration
import ./river { Shore }
import ./scoring { Score }
import ./silence { Temper }
import ./layout

// What the player may know of one crossing. A cell that has nothing to give yet is none.
pub data Row {
  number: Int,
  heart: Place? = none,
  shore: Shore? = none,
  player: Int? = none,
  computer: Int? = none,
  reading: Temper,
}

// A dash counts as 0, so a sum tells no more than the cells above it.
pub fn sums(rows: [Row]) -> Score {
  Score {
    player: rows.sum(row => row.player else 0),
    computer: rows.sum(row => row.computer else 0),
  }
}

fn cell<T: Shown>(value: T?) -> Text {
  if value is some(known) { "{known}" } else { "-" }
}

pub fn text(rows: [Row], memory: Memory, has_tempers: Bool) -> Text {
  var cells: List<List<Text>> = [["crossing", "heart", "shore", "your pearls", "the computer's"]]
  if has_tempers { cells[0].push("reading") }
  for row in rows {
    var line: List<Text> = [
      "{row.number}",
      cell(row.heart),
      cell(row.shore),
      cell(row.player),
      cell(row.computer),
    ]
    if has_tempers { line.push(row.reading.name) }
    cells.push(line)
  }

  total = sums(rows)
  cells.push(["in all", "", "", "{total.player}", "{total.computer}"])

  card = layout.indented_table(cells, [:right, :left, :left, :right, :right, :left])
  if has_tempers { "{card}\nMarks so far: {memory.totals_text()}.\n" } else { card }
}
