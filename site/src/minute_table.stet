// The counts behind a counter's curves, so that anyone can check them.
import fields
import extra/data_table
import widgets/tabs
import ../../share/day_part { DayPart }
import ../../share/kaplan_meier { Curve }
import ../../share/tally { Tally }
import ../../src/curves { Picture }
import ./pager { Pager }
import ./picture { curve_for }
import ./wording

data Row { minute: Int, in_line: Int, served: Int, gave_up: Int, share: Text }

Row is fields.Fields

const columns = [
  data_table.column("minute", "Minute", sortable: false),
  data_table.column("in_line", "In line", sortable: false),
  data_table.column("served", "Served", sortable: false),
  data_table.column("gave_up", "Gave up", sortable: false),
  data_table.column("share", "Still waiting", sortable: false, numeric: true),
]

pub view MinuteTables(picture: Picture) {
  var part = DayPart.morning

  <section>
    <hgroup>
      <h2>"Minute by minute"</h2>
      <p>"There's a row for each minute in which someone left the line."</p>
    </hgroup>
    <tabs.Tabs
      id="parts"
      aria-label="Time of day"
      items={DayPart.all}
      selected={@part}
      on.select={@part = value}
    >
      view label(tab) { {tab.label} }
    </tabs.Tabs>
    <tabs.Panel id="parts">
      <MinuteTable key={@part} curve={curve_for(picture, @part)}/>
    </tabs.Panel>
  </section>
}

view MinuteTable(curve: Curve) {
  live rows = rows_of(curve)
  live table = data_table.table(@rows, row => "{row.minute}", columns)

  <data_table.Table
    table={@table}
    label="Minute by minute"
    empty="There are no reports."
    cards={false}
    class="minutes"
  />
  <Pager table={@table}/>
}

fn rows_of(curve: Curve) -> List<Row> {
  var rows = List<Row>()
  for minute, tally in curve.tallies {
    Tally { in_line, served, gave_up } = tally
    if served + gave_up == 0 { continue }
    rows.push(Row {
      minute,
      in_line,
      served,
      gave_up,
      share: wording.percent(curve.shares[minute]),
    })
  }

  rows
}
