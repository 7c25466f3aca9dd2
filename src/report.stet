// The table of suspected busts that `find` prints.
import unicode { Align }
import ./busts { Bust }
import ./spot_text { half_text, time_text }

table Column   | title: Str | align: Align {
  time         | "TIME"     | :left
  hertz        | "HERTZ"    | :right
  signal       | "SIGNAL"   | :right
  call         | "CALL"     | :left
  heard        | "HEARD"    | :right
  likely_call  | "LIKELY"   | :left
  likely_heard | "HEARD"    | :right
}

fn Column.cell(self, bust: Bust) -> Text {
  match self {
    :time => time_text(bust.spot.time)
    :hertz => "{bust.spot.hertz}"
    :signal => half_text(bust.spot.signal)
    :call => "{bust.spot.call}"
    :heard => "{bust.heard}"
    :likely_call => "{bust.likely_call}"
    :likely_heard => "{bust.likely_heard}"
  }
}

// Returns nothing, not even the titles, if there are no busts.
pub fn bust_table(busts: [Bust]) -> Text {
  if busts.is_empty() { return "" }
  var rows: List<List<Text>> = [Column.all.map(column => Text(column.title))]
  for bust in busts { rows.push(Column.all.map(column => column.cell(bust))) }
  unicode.format_table(rows, Column.all.map(column => column.align))
}
