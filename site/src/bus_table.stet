// The controller's table of buses.
import fields
import extra/data_table { column }
import ../../src/areas { ListedArea }
import ../../src/buses { ListedBus }
import ./bus_dialog { BusEditor, NewBus }
import ./kind_mark { BusName }
import ./resort_list { EditButton, ListHeader, OpenForm, is_editing }

data BusRow { id: Text, name: Text, from: Text, to: Text, minutes: Int, departures: Text }

BusRow is fields.Fields

fn row_for(listed: ListedBus) -> BusRow {
  bus = listed.saved.bus
  BusRow {
    id: listed.saved.id,
    name: bus.name,
    from: listed.from,
    to: listed.to,
    minutes: bus.minutes,
    departures: bus.departures,
  }
}

pub view BusTable(all_buses: List<ListedBus>, villages: List<ListedArea>) {
  var open: OpenForm? = none
  live columns = [
    column("name", "Name", width: 220),
    column("from", "From", width: 160),
    column("to", "To", width: 160),
    column("minutes", "Minutes", width: 110),
    column("departures", "Departures", sortable: false, cell_class: "departure-times"),
    data_table.actions_column("Edit"),
  ]
  live table =
    data_table.table(all_buses.map(row_for), row => row.id, @columns, default_sort: "name")

  <section class="buses">
    <ListHeader title="Buses" add_label="Add a bus" can_add={villages.size >= 2} open={edit @open}/>
    <data_table.Table table={@table} label="Buses" empty="A bus goes one way between two villages.">
      view cell(row, field) {
        match field {
          "name" => <BusName name={row.name}/>
          "actions" => <EditButton id={row.id} name={row.name} open={edit @open}/>
          else => "{@table.cell_text(row, field)}"
        }
      }
    </data_table.Table>
    if @table.page_count > 1 { <data_table.Footer table={@table} label="Buses"/> }
    if @open is some(:adding) {
      <NewBus villages={villages} on.close={@open = none}/>
    }
    if all_buses.first_where(it => is_editing(@open, it.saved.id)) is some(listed) {
      <BusEditor
        saved={listed.saved}
        key={listed.saved.id}
        villages={villages}
        on.close={@open = none}
      />
    }
  </section>
}
