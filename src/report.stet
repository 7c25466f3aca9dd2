// The tables of suspected busts that `find` and `fix` print, and their summaries.
import unicode { Align }
import ./busts { Action, Bust, Ruling }
import ./spot_text { half_text, time_text }

table Column   | title: Str | align: Align {
  time         | "TIME"     | :left
  hertz        | "HERTZ"    | :right
  signal       | "SIGNAL"   | :right
  call         | "CALL"     | :left
  heard        | "HEARD"    | :right
  likely_call  | "LIKELY"   | :left
  likely_heard | "HEARD"    | :right
  action       | "ACTION"   | :left
}

// Only `fix` has an action for its busts.
data Row { bust: Bust, action: Action? = none }

fn Column.cell(self, row: Row) -> Text {
  bust = row.bust
  match self {
    :time => time_text(bust.spot.time)
    :hertz => "{bust.spot.hertz}"
    :signal => half_text(bust.spot.signal)
    :call => "{bust.spot.call}"
    :heard => "{bust.heard}"
    :likely_call => "{bust.likely_call}"
    :likely_heard => "{bust.likely_heard}"
    :action => if row.action is some(action) { action.name } else { "" }
  }
}

// Has a row for each item. Returns nothing, not even the titles, if there are none.
fn table_of<T>(items: [T], columns: [Column], row_for: fn(T) -> Row) -> Text {
  if items.is_empty() { return "" }
  var cells: List<List<Text>> = [columns.map(column => Text(column.title))]
  for item in items {
    row = row_for(item)
    cells.push(columns.map(column => column.cell(row)))
  }

  unicode.format_table(cells, columns.map(column => column.align))
}

pub fn bust_table(busts: [Bust]) -> Text {
  table_of(busts, Column.all.filter(column => column != :action), bust => Row { bust })
}

pub fn ruling_table(rulings: [Ruling]) -> Text {
  table_of(rulings, Column.all, ruling => Row { bust: ruling.bust, action: ruling.action })
}

pub fn bust_summary(bust_count: Size, spot_count: Size) -> Text {
  found = bust_count.with_noun("suspected bust", "suspected busts")
  "{found} in {spot_count.with_noun("spot", "spots")}"
}

pub fn ruling_summary(rulings: [Ruling], spot_count: Size) -> Text {
  fixed_count = rulings.count(ruling => ruling.action is :fixed)
  "fixed {fixed_count.with_commas()} of {bust_summary(rulings.size, spot_count)}"
}
