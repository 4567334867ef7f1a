import calls { ExportCall }
import tasks
import test_tabs { BrowserTab, css, open_tab }
import server/scenarios { TestClient, anonymous, becomes_true, kill, start, wait }
import ../share/clock { at }
import ../share/status { Cancelled }
import ./buses { BusForm, edit_bus }
import ./log { logged }
import ./main { play }
import ./postings { attendant_of }
import ./sample { open_resort }
import ./today { wait_until }
import ./warnings { even_with_buses }

with scenarios

pub fn cancelling(id: Str, written: Str) -> ExportCall<()> {
  Server.cancellations.cancel(id, clock.minute_of(at(written)))
}

// Ends the cancellation that Lifts shows now.
pub fn restoring(id: Str, written: Str) -> ExportCall<()> {
  departs = clock.minute_of(at(written))
  revision = cancellations_of(id).first_where(it => it.departs == departs)?.revision else ""
  Server.cancellations.restore(id, departs, Seen.of(revision))
}

fn cancellations_of(id: Str) -> List<Cancelled> {
  copy (anonymous().send(Server.today.buses()).first_where(it => it.id == id) else never).cancelled
}

fn cancelled(id: Str) -> List<Text> { cancellations_of(id).map(it => clock.text(it.departs)) }

test "a departure can be cancelled or restored until its minute has passed, and both are logged" {
  play(() => {
    controller = open_resort()
    wait_until("12:00")
    controller.send(cancelling("bus_1", "12:00"))
    expect cancelled("bus_1") == ["12:00"]
    controller.send(restoring("bus_1", "12:00"))
    controller.send(restoring("bus_1", "12:00"))
    controller.send(cancelling("bus_4", "12:10"))

    wait_until("12:01")
    expect controller.send(cancelling("bus_1", "12:00")) fails e
      and e.message == "12:00 has already passed."
    expect controller.send(cancelling("bus_1", "16:01")) fails e
      and e.message == "Bus 1 has no departure at 16:01."
    wait_until("12:11")
    expect controller.send(restoring("bus_4", "12:10")) fails e and e.kind is :invalid
    expect cancelled("bus_1").is_empty() and cancelled("bus_4") == ["12:10"]
    expect logged(controller) == [
      "Bus 4: Departure at 12:10 cancelled, Controller",
      "Bus 1: Departure at 12:00 restored, Controller",
      "Bus 1: Departure at 12:00 cancelled, Controller",
    ]
  })
}

test "an attendant can't cancel or restore a departure" {
  play(() => {
    (controller, ann) = (open_resort(), attendant_of("ann", ["luzibahn"]))
    controller.send(cancelling("bus_2", "17:45"))
    expect ann.send(cancelling("bus_2", "17:00")) fails e and e.kind is :forbidden
    expect ann.send(restoring("bus_2", "17:45")) fails e and e.kind is :forbidden
    expect cancelled("bus_2") == ["17:45"] and logged(controller).size == 1
  })
}

test "a cancellation is for one bus, and lasts through a restart until Swiss midnight" {
  play(() => {
    open_resort().send(cancelling("bus_2", "16:25"))
    kill()
    start([])
    wait_until("23:59")
    expect cancelled("bus_2") == ["16:25"] and cancelled("bus_3").is_empty()
    wait_until("00:00")
    expect cancelled("bus_2").is_empty()
  })
}

test "a cancellation survives an edit that keeps its time, and ends with one that drops it" {
  play(() => {
    controller = open_resort()
    controller.send(cancelling("bus_2", "17:00"))
    controller.send(cancelling("bus_2", "17:45"))
    edit_bus(controller, "bus_2", it => BusForm {
      ..it,
      name: "Post",
      minutes: 20,
      departures: "17:45 9:00",
    })

    expect cancelled("bus_2") == ["17:45"]
    edit_bus(controller, "bus_2", it => BusForm { ..it, departures: "17:00 17:45" })
    expect cancelled("bus_2") == ["17:45"]
  })
}

test "a late Restore doesn't undo a newer cancellation" {
  play(() => {
    controller = open_resort()
    controller.send(cancelling("bus_2", "17:45"))
    late = restoring("bus_2", "17:45")
    controller.send(restoring("bus_2", "17:45"))
    controller.send(cancelling("bus_2", "17:45"))
    expect controller.send(late) fails e and e.message.contains("has been cancelled again")
  })
}

test "when controllers cancel, restore and edit at once, nothing is lost" {
  play(() => {
    controller = open_resort()
    controller.send(cancelling("bus_2", "12:30"))
    acts = [cancelling("bus_2", "17:00"), cancelling("bus_2", "17:45"), restoring("bus_2", "12:30")]
    simulate(only: [], () => {
      _ = tasks.map_index(acts.size + 1, i => {
        if i < acts.size {
          controller.send(acts[i])
        } else {
          edit_bus(controller, "bus_2", it => BusForm { ..it, minutes: 20 })
        }
      })

      expect cancelled("bus_2") == ["17:00", "17:45"] and logged(controller).size == 4
    })
  })
}

// ## Through the page

fn departures(tab: BrowserTab, name: Str) -> List<Text> {
  tab.texts(css(".times[aria-label='{name}'] li"))
}

test "anyone sees today's departures under Lifts, with the next and the cancelled" with test_tabs {
  play(() => {
    controller = open_resort()
    wait_until("16:25")
    tab = open_tab("/lifts")
    expect tab.texts(css(".buses tbody tr"))[0]
      == "Bus 1 Arvenried → Sankt Luzi 18 min 12:00 16:00 17:15 Next"
    expect departures(tab, "Bus 2") == ["12:30", "16:25 Next", "17:00", "17:45"]

    controller.send(cancelling("bus_2", "17:00"))
    controller.send(cancelling("bus_3", "17:36"))
    expect becomes_true(5s, () => departures(tab, "Bus 3").last() == "17:36 Cancelled")
    wait(1m)
    expect departures(tab, "Bus 2") == ["12:30", "16:25", "17:00 Cancelled", "17:45 Next"]
    expect departures(tab, "Bus 3") == ["12:25", "16:25", "17:36 Cancelled"]
    expect tab.count(css(".times button")) == 0
  })
}

test "before a cancellation, a controller is told whom it would strand, and can back out"
    with test_tabs {
  play(() => {
    controller = open_resort()
    wait_until("16:44")
    tab = controller.open_tab("/lifts")
    expect departures(tab, "Bus 2") == ["12:30", "16:25", "17:00 Next Cancel", "17:45 Cancel"]
    tab.click("Cancel Bus 2 at 17:45")
    expect even_with_buses(tab) == [
      "From Arvenried",
      "For Lifts only, Blue, Red and Black: Tschuggen",
      "For Blue, Red and Black: Seeboden",
      "For Black: Sunnegg",
    ]
    if each(true, false) { tab.click("Go back") } else { tab.press("escape") }
    expect tab.count(css("dialog")) == 0
    expect cancelled("bus_2").is_empty() and logged(controller).is_empty()
  })
}

test "cancelling asks first even if it strands nobody, and so does restoring" with test_tabs {
  play(() => {
    controller = open_resort()
    tab = controller.open_tab("/lifts")
    tab.click("Cancel Bus 1 at 12:00")
    expect tab.texts(css(".bus-losses p")) == ["Nobody who uses buses would be cut off."]
    expect cancelled("bus_1").is_empty()
    tab.click("Cancel this departure")
    expect departures(tab, "Bus 1")
      == ["12:00 Cancelled Restore", "16:00 Next Cancel", "17:15 Cancel"]

    tab.click("Restore Bus 1 at 12:00")
    expect cancelled("bus_1") == ["12:00"]
    tab.click("Restore it")
    expect cancelled("bus_1").is_empty() and logged(controller).size == 2
    expect attendant_of("ann", ["seelift"]).open_tab("/lifts").count(css(".times button")) == 0
  })
}

test "on a phone, the departures get the whole width" with test_tabs {
  play(() => {
    tab = open_resort().open_tab("/lifts")
    tab.resize(390, 800)
    expect tab.bounding_box(css(".times[aria-label='Bus 2']")).width > 320.0
    expect not tab.overflows_horizontally(css("html"))
  })
}

test "an open question says when its departure has gone" with test_tabs {
  play(() => {
    controller = open_resort()
    wait_until("12:00")
    tab = controller.open_tab("/lifts")
    tab.click("Cancel Bus 1 at 12:00")
    wait(63s)
    expect tab.has_text(css("dialog"), "12:00 has already passed.")
  })
}

test "nobody can agree to a cancellation before its warning has come" with test_tabs {
  play(() => {
    controller = open_resort()
    wait_until("15:00")
    tab = controller.open_tab("/lifts")
    tab.set_network(:late_reply(5s), only: "if_cancelled")
    tab.click("Cancel Bus 2 at 17:45")
    expect tab.is_visible("Finding out whom that would cut off…")
    expect tab.is_disabled("Cancel this departure")
    wait(6s)
    expect tab.is_visible("Nobody who uses buses would be cut off.")
    expect tab.is_enabled("Cancel this departure")
  })
}

test "a controller who can't get the warning is told so, and can still cancel" with test_tabs {
  play(() => {
    tab = open_resort().open_tab("/lifts")
    tab.set_network(:offline)
    tab.click("Cancel Bus 2 at 17:45")
    expect becomes_true(40s, () => tab.has_text(css("dialog"), "couldn't find out"))
    tab.set_network(:ok)
    tab.click("Cancel this departure")
    expect becomes_true(10s, () => cancelled("bus_2") == ["17:45"])
  })
}
