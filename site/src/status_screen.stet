// The board of lifts and runs, which anyone may see.
import fields
import extra/data_table { column }
import ../../share/clock
import ../../share/status { LinkStatus }
import ../../src/today
import ./condition_badge { ConditionBadge }
import ./kind_mark { LinkName }
import ./layout { Wide }
import ./resort_clock { ClockFace, resort_clock }

view StatusScreen() at "/lifts" in Wide {
  live sent_time = await Server.today.time_of_day()
  live statuses = await Server.today.statuses()
  live now = resort_clock(@sent_time)

  <title>"Lifts and runs"</title>
  <header><h1>"Lifts and runs"</h1><ClockFace minute={@now.minute}/></header>
  <Board
    title="Lifts"
    statuses={@statuses.filter(it => it.link.kind.is_lift())}
    minute={@now.minute}
  />
  <Board
    title="Runs"
    statuses={@statuses.filter(it => not it.link.kind.is_lift())}
    minute={@now.minute}
  />
}

// These are what the columns sort by.
data BoardRow {
  id: Text,
  name: Text,
  way: Text,
  condition: Int,
  wait: Int,
  minutes: Int,
  closes: Int,
}

BoardRow is fields.Fields

fn row_for(status: LinkStatus, minute: Int) -> BoardRow {
  BoardRow {
    id: status.id,
    name: status.link.name,
    way: status.way(),
    condition: Int(status.condition(minute)),
    wait: status.wait,
    minutes: status.link.minutes,
    closes: status.closes(),
  }
}

view Board(title: Str, statuses: List<LinkStatus>, minute: Int) {
  live open_count = statuses.count(it => it.condition(minute).is_open)
  live columns = [
    column("name", "Name", width: 220),
    column("condition", "Status", cell_class: "card-top start"),
    column("way", "Between", width: 280),
    column("wait", "Wait", hidden: not statuses.any(it => it.link.kind.is_lift()), width: 100),
    column("minutes", "Takes", width: 100),
    column("closes", "Closes", width: 120),
  ]
  live rows = statuses.map(it => row_for(it, minute))
  live table = data_table.table(@rows, row => row.id, @columns, default_sort: "name")

  <section class="board" aria-label={title}>
    <header><h2>{title}</h2><p class="muted">"{@open_count} of {statuses.size} open"</p></header>
    <data_table.Table table={@table} label={title} empty="None have been listed yet.">
      view cell(row, field) {
        if statuses.first_where(it => it.id == row.id) is some(status) {
          <BoardCell status={status} field={field} minute={minute}/>
        }
      }
    </data_table.Table>
    if @table.page_count > 1 { <data_table.Footer table={@table} label={title}/> }
  </section>
}

const long_wait = 15

view BoardCell(status: LinkStatus, field: Str, minute: Int) {
  match field {
    "name" => <LinkName kind={status.link.kind} name={status.link.name}/>
    "condition" => <ConditionBadge status={status} minute={minute}/>
    "way" => "{status.way()}"
    "wait" => if status.wait_reported is not none and status.condition(minute).is_open {
      <span class.long-wait={status.wait >= long_wait}>"{status.wait} min"</span>
    } else {
      "–"
    }
    "minutes" => "{status.link.minutes} min"
    else => {
      if status.closes() < status.usual_close() {
        <del>{clock.text(status.usual_close())}</del> " "
      }
      "{clock.text(status.closes())}"
    }
  }
}
