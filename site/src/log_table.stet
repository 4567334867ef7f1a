// The latest reports and orders, newest first.
import fields
import extra/data_table { DataTable, column }
import ../../src/log { Line }

data LogRow { line: Line }

LogRow is fields.Fields

pub view LogTable(lines: List<Line>) {
  live columns = [
    column("line.when", "When"),
    column("line.link_name", "Lift, run or bus", filter: true),
    column("line.what", "What"),
    column("line.who", "Who", filter: true),
  ]
  live table = data_table.table(lines.map(line => LogRow { line }), row => row.line.id, @columns)

  <section class="log">
    <h2>"Latest reports and orders"</h2>
    <DataTable table={@table} label="Log" empty="Nothing has been reported yet."/>
  </section>
}
