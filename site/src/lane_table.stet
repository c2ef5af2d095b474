// A table that sets the two lanes side by side.
import fields
import extra/data_table
import ./lanes { Lane, PerLane }
import ./road { Readings }

pub data Row { title: Text, far: Text, near: Text }

pub Row is fields.Fields

pub fn Row.of<T>(title: Str, values: PerLane<T>, words: fn(T) -> Text) -> Row {
  Row { title, far: words(values.far), near: words(values.near) }
}

pub fn rows_for(readings: PerLane<Readings>) -> List<Row> {
  [
    Row.of("Ripple height", readings, lane => {
      lane.ripples.map(ripples => "{(ripples.height * 100).to_fixed(0)} cm") else "none"
    }),
    Row.of("Crest to crest", readings, lane => {
      lane.ripples.map(ripples => "{ripples.spacing.to_fixed(2)} m") else "none"
    }),
    Row.of("Wheels in the air", readings, lane => "{(lane.airborne * 100).to_fixed(0)}%"),
  ]
}

pub view LaneTable(label: Str, rows: List<Row>, is_terse: Bool = false) {
  live columns = [data_table.column("title", "", sortable: false)] + Lane.all.map(lane => {
    data_table.column(
      lane.name,
      if is_terse { lane.short_title } else { lane.title },
      sortable: false,
    )
  })

  live table = data_table.table(rows, row => row.title, @columns)

  // It never scrolls, so Tab needn't stop at it.
  <data_table.Table table={@table} label={label} cards={false} class="lane-table" tabindex="-1"/>
}
