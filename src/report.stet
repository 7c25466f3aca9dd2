// The tables of suspected busts that `find` and `fix` print, and their summary.
import unicode { Align }
import ./busts { Bust, Ruling }
import ./spot_text { half_text, time_text }

table Column   | title: Str | align: Align {
  time         | "TIME"     | :left
  hertz        | "HERTZ"    | :right
  signal       | "SIGNAL"   | :right
  call         | "CALL"     | :left
  heard        | "HEARD"    | :right
  likely_call  | "LIKELY"   | :left
  likely_heard | "HEARD"    | :right
}

fn Column.cell(self, bust: Bust) -> Text {
  match self {
    :time => time_text(bust.spot.time)
    :hertz => "{bust.spot.hertz}"
    :signal => half_text(bust.spot.signal)
    :call => "{bust.spot.call}"
    :heard => "{bust.heard}"
    :likely_call => "{bust.likely_call}"
    :likely_heard => "{bust.likely_heard}"
  }
}

fn titles() -> List<Text> { Column.all.map(column => Text(column.title)) }

fn cells(bust: Bust) -> List<Text> { Column.all.map(column => column.cell(bust)) }

// Returns nothing, not even the titles, if there are no busts.
pub fn bust_table(busts: [Bust]) -> Text {
  if busts.is_empty() { return "" }
  var rows: List<List<Text>> = [titles()]
  for bust in busts { rows.push(cells(bust)) }
  unicode.format_table(rows, Column.all.map(column => column.align))
}

// The same table with one more column, which is aligned left since it's given no alignment.
pub fn ruling_table(rulings: [Ruling]) -> Text {
  if rulings.is_empty() { return "" }
  var rows: List<List<Text>> = [titles() + ["ACTION"]]
  for ruling in rulings { rows.push(cells(ruling.bust) + [Text(ruling.action.name)]) }
  unicode.format_table(rows, Column.all.map(column => column.align))
}

pub fn bust_summary(bust_count: Size, spot_count: Size) -> Text {
  found = bust_count.with_noun("suspected bust", "suspected busts")
  "{found} in {spot_count.with_noun("spot", "spots")}"
}
