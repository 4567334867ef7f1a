// The board of lifts, runs and buses, which anyone may see.
import fields
import icons { Icon }
import extra/data_table { column }
import ../../share/clock
import ../../share/status { Condition, LinkStatus }
import ../../src/account
import ../../src/today
import ./bus_board { BusBoard }
import ./condition_badge { ConditionBadge }
import ./kind_mark { LinkName }
import ./layout { Wide }
import ./order_dialog { OrderDialog }
import ./resort_clock { ClockFace, NotUpdated, resort_clock }

view StatusScreen() at "/lifts" in Wide {
  live sent_time = await Server.today.resort_time()
  live overview = await Server.today.overview()
  live profile = await Server.account.profile_if_any()
  live now = resort_clock(@sent_time)

  <title>"Lifts and runs"</title>
  <header><h1>"Lifts and runs"</h1><ClockFace minute={@now.minute}/></header>
  <NotUpdated as_of={@overview.as_of} now={@now}/>
  for (title, has_lifts) in [("Lifts", true), ("Runs", false)] key title {
    <Board
      title={title}
      statuses={@overview.statuses.filter(it => it.link.kind.is_lift() == has_lifts)}
      minute={@now.minute}
      may_close={@profile?.role == :controller}
    />
  }
  if not @overview.buses.is_empty() {
    <BusBoard
      buses={@overview.buses}
      minute={@now.minute}
      may_cancel={@profile?.role == :controller}
    />
  }
}

// These are what the columns sort by.
data BoardRow {
  id: Text,
  name: Text,
  way: Text,
  condition: Condition,
  wait: Int,
  minutes: Int,
  closes: Int,
}

BoardRow is fields.Fields

fn row_for(status: LinkStatus, minute: Int) -> BoardRow {
  BoardRow {
    id: status.id,
    name: status.link.name,
    way: status.way(),
    condition: status.condition(minute),
    wait: status.wait,
    minutes: status.link.minutes,
    closes: status.closes(),
  }
}

view Board(title: Str, statuses: List<LinkStatus>, minute: Int, may_close: Bool) {
  var ordering_id: Text? = none
  live has_lifts = statuses.any(it => it.link.kind.is_lift())
  live open_count = statuses.count(it => it.condition(minute).is_open)
  live columns = [
    column("name", "Name"),
    column("condition", "Status", width: 180, cell_class: "card-top"),
    column("way", "Between", width: if @has_lifts { 280 } else { 380 }, cell_class: "wide-only"),
    column("wait", "Wait", hidden: not @has_lifts, width: 100),
    column("minutes", "Takes", width: 100, cell_class: "wide-only"),
    column("closes", "Closes", width: 120),
    data_table.Column {
      ..data_table.actions_column("Close or reopen", width: 130),
      hidden: not may_close,
    },
  ]
  live rows = statuses.map(it => row_for(it, minute))
  live table = data_table.table(@rows, row => row.id, @columns, default_sort: "name")

  <section class="board" aria-label={title}>
    <header><h2>{title}</h2><p class="muted">"{@open_count} of {statuses.size} open"</p></header>
    <data_table.Table table={@table} label={title} empty="None have been listed yet.">
      view cell(row, field) {
        if field == "actions" {
          <button
            class="small"
            aria-label="Close or reopen {row.name}"
            on.click={@ordering_id = row.id}
          >
            <Icon name={icons.lock}/>
            if row.condition is :closed { "Reopen" } else { "Close" }
          </button>
        } else if statuses.first_where(it => it.id == row.id) is some(status) {
          <BoardCell status={status} field={field} minute={minute}/>
        }
      }
    </data_table.Table>
    if @table.page_count > 1 { <data_table.Footer table={@table} label={title}/> }
    if statuses.first_where(it => it.id == @ordering_id) is some(status) {
      <OrderDialog status={status} key={status.id} on.close={@ordering_id = none}/>
    }
  </section>
}

const long_wait = 15

view BoardCell(status: LinkStatus, field: Str, minute: Int) {
  match field {
    "name" => <LinkName kind={status.link.kind} name={status.link.name}/>
    "condition" => <ConditionBadge status={status} minute={minute}/>
    "way" => "{status.way()}"
    "wait" => if status.wait_reported is not none and status.condition(minute).is_open {
      <span class.long-wait={status.wait >= long_wait}>"{status.wait} min"</span>
    } else {
      "–"
    }
    "minutes" => "{status.link.minutes} min"
    else => {
      if status.replaced_close() is some(replaced) {
        <del>{clock.text(replaced)}</del> " "
      }
      "{clock.text(status.closes())}"
    }
  }
}
