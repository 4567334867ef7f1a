// The controller's table of buses.
import fields
import icons { Icon }
import extra/data_table { column }
import ../../src/areas { ListedArea }
import ../../src/buses { ListedBus }
import ./bus_dialog { BusEditor, NewBus }
import ./kind_mark { BusName }

data BusRow { id: Text, name: Text, from: Text, to: Text, minutes: Int, departures: Text }

BusRow is fields.Fields

fn row_for(listed: ListedBus) -> BusRow {
  bus = listed.saved.bus
  BusRow {
    id: listed.saved.id,
    name: bus.name,
    from: listed.from,
    to: listed.to,
    minutes: bus.minutes,
    departures: bus.departures,
  }
}

pub view BusTable(all_buses: List<ListedBus>, villages: List<ListedArea>) {
  var is_adding = false
  var editing_id: Text? = none
  live columns = [
    column("name", "Name", width: 220),
    column("from", "From", width: 160),
    column("to", "To", width: 160),
    column("minutes", "Minutes", width: 110),
    column("departures", "Departures", sortable: false, cell_class: "departure-times"),
    data_table.actions_column("Edit"),
  ]
  live table =
    data_table.table(all_buses.map(row_for), row => row.id, @columns, default_sort: "name")

  <section class="buses">
    <header>
      <h2>"Buses"</h2>
      <button disabled={villages.size < 2} on.click={@is_adding = true}>
        <Icon name={icons.plus}/>
        "Add a bus"
      </button>
    </header>
    <data_table.Table table={@table} label="Buses" empty="A bus goes one way between two villages.">
      view cell(row, field) {
        match field {
          "name" => <BusName name={row.name}/>
          "actions" => <button
            class="ghost icon"
            aria-label="Edit {row.name}"
            on.click={@editing_id = row.id}
          >
            <Icon name={icons.pencil}/>
          </button>
          else => "{@table.cell_text(row, field)}"
        }
      }
    </data_table.Table>
    if @table.page_count > 1 { <data_table.Footer table={@table} label="Buses"/> }
    if @is_adding {
      <NewBus villages={villages} on.close={@is_adding = false}/>
    }
    if all_buses.first_where(it => it.saved.id == @editing_id) is some(listed) {
      <BusEditor
        saved={listed.saved}
        key={listed.saved.id}
        villages={villages}
        on.close={@editing_id = none}
      />
    }
  </section>
}
