// Each bus's departures today, which anyone may see.
import fields
import extra/data_table { column }
import ../../share/clock
import ../../share/resort { DepartureTime }
import ../../share/status { BusStatus }
import ./cancelling { CancelQuestion, RestoreButton }
import ./kind_mark { BusName }

// These are what the columns sort by.
data BusRow { id: Text, name: Text, way: Text, minutes: Int }

BusRow is fields.Fields

fn row_for(status: BusStatus) -> BusRow {
  BusRow { id: status.id, name: status.bus.name, way: status.way(), minutes: status.bus.minutes }
}

pub view BusBoard(buses: List<BusStatus>, minute: Int, may_cancel: Bool) {
  var cancelling: (Text, DepartureTime)? = none
  live columns = [
    column("name", "Name", width: 200),
    column("way", "Between", width: 240),
    column("minutes", "Takes", width: 100),
    column("departures", "Departures", cell_class: "departure-times", has_data: false),
  ]
  live table = data_table.table(buses.map(row_for), row => row.id, @columns, default_sort: "name")

  <section class="buses" aria-label="Buses">
    <header><h2>"Buses"</h2><p class="muted">"Today's departures"</p></header>
    <data_table.Table table={@table} label="Buses">
      view cell(row, field) {
        match field {
          "name" => <BusName name={row.name}/>
          "way" => "{row.way}"
          "minutes" => "{row.minutes} min"
          else => if buses.first_where(it => it.id == row.id) is some(status) {
            <Departures
              status={status}
              minute={minute}
              may_cancel={may_cancel}
              on.cancel={@cancelling = (status.id, value)}
            />
          }
        }
      }
    </data_table.Table>
    if @table.page_count > 1 { <data_table.Footer table={@table} label="Buses"/> }
    if @cancelling is some((id, departs)) and buses.first_where(it => it.id == id) is some(status) {
      <CancelQuestion status={status} departs={departs} on.close={@cancelling = none}/>
    }
  </section>
}

view Departures(status: BusStatus, minute: Int, may_cancel: Bool, on.cancel: DepartureTime) {
  live next = status.running().filter(it => minute <= it).min()

  <ul class="times" aria-label={status.bus.name}>
    for departs in status.bus.departures key departs {
      may_change = may_cancel and minute <= departs
      <li class.gone={departs < minute}>
        if status.cancelled.first_where(it => it.departs == departs) is some(cancelled) {
          <del>{clock.text(departs)}</del> " " <span class="badge danger">"Cancelled"</span>
          if may_change {
            " " <RestoreButton status={status} cancelled={cancelled}/>
          }
        } else {
          <time>{clock.text(departs)}</time>
          if @next == departs { " " <span class="badge success">"Next"</span> }
          if may_change {
            " "
            <button
              class="small"
              aria-label="Cancel {status.bus.name} at {clock.text(departs)}"
              on.click={on.cancel(departs)}
            >
              "Cancel"
            </button>
          }
        }
      </li>
    }
  </ul>
}
