// The controller's table of lifts and runs.
import fields
import icons { Icon }
import extra/data_table { DataTable, column }
import ../../share/clock
import ../../share/resort { Kind }
import ../../src/areas { ListedArea }
import ../../src/links { ListedLink }
import ./kind_mark { LinkName }
import ./link_dialog { LinkEditor, NewLink }

data LinkRow { id: Text, name: Text, kind: Kind, from: Text, to: Text, minutes: Int, closes: Text }

LinkRow is fields.Fields

fn row_for(listed: ListedLink) -> LinkRow {
  link = listed.saved.link
  LinkRow {
    id: listed.saved.id,
    name: link.name,
    kind: link.kind,
    from: listed.from,
    to: if link.is_two_way { "{listed.to} and back" } else { listed.to },
    minutes: link.minutes,
    closes: clock.text(clock.minute_of(link.closes)),
  }
}

pub view LinkTable(all_links: List<ListedLink>, all_areas: List<ListedArea>) {
  var is_adding = false
  var editing_id: Text? = none
  live kinds = Kind.all.map(kind => data_table.FilterOption { value: kind.name, label: kind.title })
  live columns = [
    column("name", "Name"),
    column("kind", "Kind", options: @kinds),
    column("from", "From"),
    column("to", "To"),
    column("minutes", "Minutes"),
    column("closes", "Closes", numeric: true),
    data_table.actions_column("Edit"),
  ]
  live table =
    data_table.table(all_links.map(row_for), row => row.id, @columns, default_sort: "kind,name")

  <section>
    <header>
      <h2>"Lifts and runs"</h2>
      <button disabled={all_areas.size < 2} on.click={@is_adding = true}>
        <Icon name={icons.plus}/>
        "Add a lift or run"
      </button>
    </header>
    <DataTable
      table={@table}
      label="Lifts and runs"
      empty="Once there are two areas, join them here."
    >
      view cell(row, field) {
        match field {
          "name" => <LinkName kind={row.kind} name={row.name}/>
          "actions" => <button
            class="ghost icon"
            aria-label="Edit {row.name}"
            on.click={@editing_id = row.id}
          >
            <Icon name={icons.pencil}/>
          </button>
          else => "{@table.cell_text(row, field)}"
        }
      }
    </DataTable>
    if @is_adding {
      <NewLink all_areas={all_areas} on.close={@is_adding = false}/>
    }
    if all_links.first_where(it => it.saved.id == @editing_id) is some(listed) {
      <LinkEditor
        saved={listed.saved}
        key={listed.saved.id}
        all_areas={all_areas}
        on.close={@editing_id = none}
      />
    }
  </section>
}
