// What the game's screens share: their width, and how they lay out a table.
import unicode

pub const screen_width = 80

pub fn indented_table(rows: [List<Text>], alignments: [unicode.Align]) -> Text {
  unicode.format_table(rows, alignments).lines().map(line => "  {line.trim_end()}\n").join("")
}
