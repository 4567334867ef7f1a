import test_tabs { css, role }
import server/scenarios { TestClient }
import ../share/resort { Area, Link }
import ./account { signed_in }
import ./areas { ListedArea }
import ./main { play }
import ./postings { attendant_of }
import ./sample { open_resort }
import ./today { status_now }

with scenarios

pub const night_bus = BusForm {
  name: "Night bus",
  from_id: "arvenried",
  to_id: "tschuggen",
  minutes: 18,
  departures: "23:41",
}

fn saved_bus(controller: TestClient, id: Str) -> SavedBus {
  copy (controller.send(Server.buses.list()).first_where(it => it.saved.id == id) else never).saved
}

pub fn edit_bus(controller: TestClient, id: Str, change: fn(BusForm) -> BusForm) {
  bus = saved_bus(controller, id).bus
  _ = controller.send(Server.buses.update(id, Edit.of(bus, change(bus))))
}

pub fn remove_buses(controller: TestClient) {
  for listed in controller.send(Server.buses.list()) {
    controller.send(Server.buses.remove(Seen.of(listed.saved)))
  }
}

// This many departures, ten minutes apart from 08:00.
fn every_ten_minutes(count: Int) -> Text {
  List.filled_by(count, i => clock.text(480 + 10 * i)).join(" ")
}

test "departures are typed in any order, and come back in order" {
  expect read_departures("17:15,8:05\n 00:00 ,\r\n23:58,", 1) == [0, 485, 1_035, 1_438]
  expect read_departures(every_ten_minutes(60), 240).size == 60
}

test "only a time of day in whole minutes is a departure" {
  word = each("16", "16:5", "16:005", "016:00", ":30", "16:", "24:00", "16:60", "-1:00", "16:00:30")
  expect read_departures("12:00, {word}", 1) fails e and e.message.starts_with("Enter times such")
}

test "a bus that makes no sense is refused with the reason, and changes nothing" {
  play(() => {
    controller = open_resort()
    before = controller.send(Server.buses.list())
    for (bus, reason) in [
      (BusForm { ..night_bus, to_id: "gamshorn" }, "Choose a village."),
      (BusForm { ..night_bus, from_id: "moon" }, "Choose a village."),
      (BusForm { ..night_bus, name: "Seelift" }, "There's already a lift or run called Seelift."),
      (BusForm { ..night_bus, name: "BUS 2" }, "There's already a bus called Bus 2."),
      (BusForm { ..night_bus, departures: "16:00, 9:00, 16:00" }, "16:00 is there twice."),
      (BusForm { ..night_bus, departures: "9:00 09:00" }, "09:00 is there twice."),
      (BusForm { ..night_bus, departures: " , " }, "Enter from 1 to 60 departure times."),
      (
        BusForm { ..night_bus, departures: every_ten_minutes(61) },
        "Enter from 1 to 60 departure times.",
      ),
      (
        BusForm { ..night_bus, departures: "23:42" },
        "A bus has to arrive by 23:59, and the one at 23:42 wouldn't.",
      ),
    ] {
      expect controller.send(Server.buses.add(bus)) fails e and e.message == reason
      expect edit_bus(controller, "bus_1", _ => copy bus) fails e and e.message == reason
    }

    expect attendant_of("ann", ["seelift"]).send(Server.buses.add(night_bus)) fails e
      and e.kind is :forbidden
    expect controller.send(Server.buses.list()) == before
    expect saved_bus(controller, controller.send(Server.buses.add(night_bus))).bus == night_bus
  })
}

test "a lift can't take a bus's name" {
  play(() => {
    controller = open_resort()
    expect controller.send(Server.links.add(Link {
      ..status_now("seelift").link,
      name: "Bus 1",
    })) fails e and e.message == "There's already a bus called Bus 1."
  })
}

test "a village that a bus uses can't be removed, or stop being a village" {
  play(() => {
    controller = signed_in("controller")
    (dorf, bad) = (
      Area { name: "Dorf", altitude: 900, is_village: true },
      Area { name: "Bad", altitude: 1_400, is_village: true },
    )
    (from_id, to_id) =
      (controller.send(Server.areas.add(dorf)), controller.send(Server.areas.add(bad)))
    _ = controller.send(Server.buses.add(BusForm { ..night_bus, from_id, to_id }))

    (id, area) = each((from_id, dorf), (to_id, bad))
    demoting = Server.areas.update(id, Edit.of(area, Area { ..area, is_village: false }))
    removing = Server.areas.remove(Seen.of(ListedArea { id, area }))
    reason = "{area.name} has to stay a village while it has 1 bus."
    expect controller.send(demoting) fails e and e.message.starts_with(reason)
    expect controller.send(removing) fails e and e.message.starts_with(reason)

    remove_buses(controller)
    if each(true, false) { _ = controller.send(demoting) } else { controller.send(removing) }
  })
}

test "the sample's Tschuggen has to stay a village" {
  play(() => {
    controller = open_resort()
    before = controller.send(Server.areas.list())
    area = copy (before.first_where(it => it.id == "tschuggen") else never).area
    demoting = Server.areas.update("tschuggen", Edit.of(area, Area { ..area, is_village: false }))
    expect controller.send(demoting) fails e and e.message.contains("while it has 2 buses")
    expect controller.send(Server.areas.list()) == before
  })
}

test "a bus isn't edited or removed from a screen that's out of date" {
  play(() => {
    controller = open_resort()
    seen = saved_bus(controller, "bus_1")
    edit_bus(controller, "bus_1", it => BusForm { ..it, departures: "12:00" })
    late_edit = Server.buses.update("bus_1", Edit.of(seen.bus, BusForm { ..seen.bus, minutes: 9 }))
    expect controller.send(late_edit) fails e and e.code == "changed_elsewhere"
    expect controller.send(Server.buses.remove(Seen.of(seen))) fails e
      and e.code == "changed_elsewhere"
  })
}

test "a controller adds, edits and removes a bus under Resort" with test_tabs {
  play(() => {
    controller = open_resort()
    remove_buses(controller)
    tab = controller.open_tab("/resort")
    tab.click("Add a bus")
    expect tab.count(css("dialog option", text: "Gamshorn")) == 0
    tab.type(role(:field, "Name"), "Postauto")
    tab.type("Travel time in minutes", "25")
    tab.type(role(:field, "From"), "Tschuggen")
    tab.type(role(:field, "To"), "Tschuggen")
    tab.type(role(:field, "Departures"), "17:00, 9:15, 17:00")
    tab.click("Save")
    expect tab.has_text(css("dialog"), "Choose two different villages.")
    tab.type(role(:field, "To"), "Arvenried")
    tab.click("Save")
    expect tab.texts(css(".field-error")) == ["17:00 is there twice."]
    tab.type(role(:field, "Departures"), "17:00, 9:15")
    tab.click("Save")
    expect tab.texts(css(".buses tbody tr")) == ["Postauto Tschuggen Arvenried 25 09:15, 17:00"]

    tab.click("Edit Postauto")
    tab.type(role(:field, "Departures"), "{tab.value(role(:field, "Departures"))} 12:00")
    tab.click("Save")
    expect tab.texts(css(".buses td.departure-times")) == ["09:15, 12:00, 17:00"]

    tab.click("Edit Postauto")
    tab.click("Remove")
    tab.click("Remove it")
    expect controller.send(Server.buses.list()).is_empty()
  })
}
