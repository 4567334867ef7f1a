import test_tabs { css, role }
import server/scenarios { TestClient }
import ../share/resort { Altitude }
import ./account { signed_in }
import ./main { play }
import ./sample { open_resort }

with scenarios

const peak = Area { name: "Peak", altitude: 2_900, is_village: false }

test "a controller adds, edits and removes areas, which are listed from the top" with test_tabs {
  play(() => {
    tab = signed_in("controller").open_tab("/resort")
    for (name, altitude) in [("Dorf", "1200"), ("Peak", "2900")] {
      tab.click("Add an area")
      tab.type(role(:field, "Name"), name)
      tab.type("Altitude in metres", altitude)
      tab.click("Save")
    }

    tab.click("Edit Dorf")
    tab.click("People stay here")
    tab.click("Save")
    expect tab.texts(css(".areas li > div")) == ["Peak 2,900 m", "Dorf Village, 1,200 m"]

    tab.click("Edit Peak")
    tab.click("Remove")
    tab.click("Remove it")
    expect tab.texts(css(".areas li > div")) == ["Dorf Village, 1,200 m"]
  })
}

test "a name that's taken is explained, and what was typed stays" with test_tabs {
  play(() => {
    controller = signed_in("controller")
    _ = controller.send(Server.areas.add(peak))
    tab = controller.open_tab("/resort")
    tab.click("Add an area")
    tab.type(role(:field, "Name"), " PEAK")
    tab.type("Altitude in metres", "2000")
    tab.click("Save")
    expect tab.has_text(css("dialog"), "There's already an area called Peak.")
    expect tab.value("Altitude in metres") == "2000"
  })
}

test "each form under Resort explains a blank name" with test_tabs {
  play(() => {
    tab = open_resort().open_tab("/resort")
    tab.click(each("Add an area", "Add a lift or run", "Add a bus"))
    tab.click("Save")
    expect tab.texts(css(".field-error"))[0] == "Enter a name of up to 40 characters."
  })
}

test "each form under Resort asks before it removes, and keeps what was typed" with test_tabs {
  play(() => {
    tab = open_resort().open_tab("/resort")
    name = each("Seeboden", "Seelift", "Bus 1")
    tab.click("Edit {name}")
    tab.type(role(:field, "Name"), "Neu")
    tab.click("Remove")
    expect tab.is_visible("Remove {name}?")
    tab.press("escape")
    expect tab.value(role(:field, "Name")) == "Neu"
    tab.click("Cancel")
    expect tab.count(css("dialog")) == 0

    tab.reload()
    expect tab.is_visible("Edit {name}") and not tab.is_visible("Edit Neu")
  })
}

test "an area that can't be removed says why, and its form stays open" with test_tabs {
  play(() => {
    tab = open_resort().open_tab("/resort")
    tab.click("Edit Seeboden")
    tab.click("Remove")
    tab.click("Remove it")
    reason = "Seeboden still has 5 lifts or runs. Move or remove those first."
    expect tab.has_text(css("body"), reason) and tab.texts(css("dialog h2")) == ["Edit Seeboden"]
  })
}

test "an area isn't edited or removed from a screen that's out of date" {
  play(() => {
    controller = signed_in("controller")
    id = controller.send(Server.areas.add(peak))
    _ = controller.send(Server.areas.update(id, Edit.of(peak, Area { ..peak, name: "Horn" })))
    late_edit = Server.areas.update(id, Edit.of(peak, Area { ..peak, name: "Grat" }))
    expect controller.send(late_edit) fails e and e.code == "changed_elsewhere"
    late_removal = Server.areas.remove(Seen.of(ListedArea { id, area: peak }))
    expect controller.send(late_removal) fails e and e.code == "changed_elsewhere"
  })
}

fn set_altitude(controller: TestClient, id: Str, altitude: Altitude) {
  listed = controller.send(Server.areas.list())
  area = copy (listed.first_where(it => it.id == id) else never).area
  _ = controller.send(Server.areas.update(id, Edit.of(area, Area { ..area, altitude })))
}

// Seeboden is reached from Mittelgrat, at 2,480 m, and left for Sankt Luzi, at 1,320 m.
test "an area can't be moved so that a run to it or from it goes uphill" {
  play(() => {
    controller = open_resort()
    expect set_altitude(controller, "seeboden", 4_000) fails e
      and e.message == "A run can't go uphill, and Gamsweg would. Change or remove it first."
    expect set_altitude(controller, "seeboden", 2_481) fails e and e.message.contains("Seeweg")
    expect set_altitude(controller, "seeboden", 1_319) fails e and e.message.contains("Waldweg")

    // A run may be level, and a lift may go down.
    set_altitude(controller, "seeboden", 2_480)
    set_altitude(controller, "seeboden", 1_320)
    set_altitude(controller, "gletschersee", 3_120)
    set_altitude(controller, "sankt_luzi", 0)
  })
}
