// The controller's table of lifts and runs.
import fields
import extra/data_table { DataTable, column }
import ../../share/clock
import ../../share/resort { Kind }
import ../../src/areas { ListedArea }
import ../../src/links { ListedLink }
import ./kind_mark { LinkName }
import ./link_dialog { LinkEditor, NewLink }
import ./resort_list { EditButton, ListHeader, OpenForm, is_editing }

data LinkRow { id: Text, name: Text, kind: Kind, from: Text, to: Text, minutes: Int, closes: Text }

LinkRow is fields.Fields

fn row_for(listed: ListedLink) -> LinkRow {
  link = listed.saved.link
  LinkRow {
    id: listed.saved.id,
    name: link.name,
    kind: link.kind,
    from: listed.from,
    to: if link.is_two_way { "{listed.to} and back" } else { listed.to },
    minutes: link.minutes,
    closes: clock.text(clock.minute_of(link.closes)),
  }
}

pub view LinkTable(all_links: List<ListedLink>, all_areas: List<ListedArea>) {
  var open: OpenForm? = none
  live kinds = Kind.all.map(kind => data_table.FilterOption { value: kind.name, label: kind.title })
  live columns = [
    column("name", "Name"),
    column("kind", "Kind", options: @kinds),
    column("from", "From"),
    column("to", "To"),
    column("minutes", "Minutes"),
    column("closes", "Closes", numeric: true),
    data_table.actions_column("Edit"),
  ]
  live table =
    data_table.table(all_links.map(row_for), row => row.id, @columns, default_sort: "kind,name")

  <section>
    <ListHeader
      title="Lifts and runs"
      add_label="Add a lift or run"
      can_add={all_areas.size >= 2}
      open={edit @open}
    />
    <DataTable
      table={@table}
      label="Lifts and runs"
      empty="Once there are two areas, join them here."
    >
      view cell(row, field) {
        match field {
          "name" => <LinkName kind={row.kind} name={row.name}/>
          "actions" => <EditButton id={row.id} name={row.name} open={edit @open}/>
          else => "{@table.cell_text(row, field)}"
        }
      }
    </DataTable>
    if @open is some(:adding) {
      <NewLink all_areas={all_areas} on.close={@open = none}/>
    }
    if all_links.first_where(it => is_editing(@open, it.saved.id)) is some(listed) {
      <LinkEditor
        saved={listed.saved}
        key={listed.saved.id}
        all_areas={all_areas}
        on.close={@open = none}
      />
    }
  </section>
}
