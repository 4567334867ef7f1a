import test_tabs { css, role }
import server/scenarios { TestClient }
import ../share/clock { at }
import ../share/resort { Area }
import ./account { signed_in }
import ./areas { ListedArea }
import ./buses { remove_buses }
import ./cancellations { cancelling }
import ./gates
import ./main { play }
import ./orders
import ./postings { attendant_of }
import ./sample { open_resort }
import ./today { status_now }

with scenarios

const dorf = Area { name: "Dorf", altitude: 1_200, is_village: true }

// Adds two areas, and returns a lift from the lower to the higher, which isn't added.
fn lift_to_add(controller: TestClient) -> Link {
  from_id = controller.send(Server.areas.add(dorf))
  to_id =
    controller.send(Server.areas.add(Area { name: "Peak", altitude: 2_900, is_village: false }))
  Link { name: "Peak chair", kind: :chairlift, from_id, to_id, minutes: 9, closes: at("16:00") }
}

pub fn set_usual_close(controller: TestClient, id: Str, written: Str) {
  link = status_now(id).link
  _ = controller.send(Server.links.update(id, Edit.of(link, Link { ..link, closes: at(written) })))
}

test "a controller adds, edits and removes a lift" with test_tabs {
  play(() => {
    controller = signed_in("controller")
    _ = lift_to_add(controller)
    tab = controller.open_tab("/resort")
    tab.click("Add a lift or run")
    tab.type(role(:field, "Name"), "Peakbahn")
    tab.type(role(:field, "Kind"), "Gondola")
    tab.type(role(:field, "From"), "Dorf")
    tab.type(role(:field, "To"), "Dorf")
    tab.type("Travel time in minutes", "12")
    tab.type("Closes at", "16:30")
    tab.click("It carries people both ways")
    tab.click("Save")
    expect tab.has_text(css("dialog"), "Choose two different areas.")
    tab.type(role(:field, "To"), "Peak")
    tab.click("Save")
    expect tab.texts(css("tbody tr")) == ["Peakbahn Gondola Dorf Peak and back 12 16:30"]

    tab.click("Edit Peakbahn")
    tab.type(role(:field, "Kind"), "Chairlift")
    tab.click("Save")
    expect tab.texts(css("tbody tr")) == ["Peakbahn Chairlift Dorf Peak 12 16:30"]

    tab.click("Edit Peakbahn")
    tab.click("Remove")
    tab.click("Remove it")
    expect controller.send(Server.links.list()).is_empty()
  })
}

test "a link that makes no sense is refused, with the reason" {
  play(() => {
    controller = signed_in("controller")
    lift = lift_to_add(controller)
    id = controller.send(Server.links.add(lift))
    expect controller.send(Server.links.add(Link { ..lift, name: "peak CHAIR" })) fails e
      and e.message == "There's already a lift or run called Peak chair."
    expect controller.send(Server.links.add(Link { ..lift, name: "Up", kind: :red_run })) fails e
      and e.message == "A run can't go uphill, and Peak is above Dorf."
    expect controller.send(Server.links.add(Link { ..lift, name: "Lost", to_id: "moon" })) fails e
      and e.message == "Choose an area."

    run = Link { ..lift, kind: :red_run, from_id: lift.to_id, to_id: lift.from_id }
    expect controller.send(Server.links.update(id, Edit.of(lift, run))) fails e
      and e.message == "A lift can't become a run, or a run a lift."
  })
}

test "an area can't be removed while a lift uses it" {
  play(() => {
    controller = signed_in("controller")
    link = lift_to_add(controller)
    id = controller.send(Server.links.add(link))
    removing = Server.areas.remove(Seen.of(ListedArea { id: link.from_id, area: dorf }))
    expect controller.send(removing) fails e
      and e.message.starts_with("Dorf still has 1 lift or run.")
    controller.send(Server.links.remove(Seen.of(SavedLink { id, link })))
    controller.send(removing)
  })
}

test "a lift's attendants, reports and orders go with it, as a bus's cancellations do" {
  play(() => {
    (controller, ann) = (open_resort(), attendant_of("ann", ["seelift"]))
    ann.send(Server.gates.report_stopped("seelift", :wind))
    controller.send(Server.orders.close("seelift", :wind))
    controller.send(cancelling("bus_2", "17:45"))
    for listed in controller.send(Server.links.list()) {
      controller.send(Server.links.remove(Seen.of(listed.saved)))
    }

    expect ann.send(Server.gates.report_wait("seelift", 5)) fails e
      and e.message == "That lift or run has been removed."

    // The sample comes back with the same ids, so it would pick up anything that was left.
    remove_buses(controller)
    for listed in controller.send(Server.areas.list()) {
      controller.send(Server.areas.remove(Seen.of(listed)))
    }

    _ = open_resort()
    expect status_now("seelift").condition(10 * 60) is :running
    expect ann.send(Server.gates.mine()).is_empty()
    expect ann.send(Server.today.buses()).all(it => it.cancelled.is_empty())
  })
}

test "a lift isn't edited or removed from a screen that's out of date" {
  play(() => {
    controller = signed_in("controller")
    link = lift_to_add(controller)
    id = controller.send(Server.links.add(link))
    _ = controller.send(Server.links.update(id, Edit.of(link, Link {
      ..link,
      closes: at("15:00"),
    })))

    late_edit = Server.links.update(id, Edit.of(link, Link { ..link, minutes: 10 }))
    expect controller.send(late_edit) fails e and e.code == "changed_elsewhere"
    late_removal = Server.links.remove(Seen.of(SavedLink { id, link }))
    expect controller.send(late_removal) fails e and e.code == "changed_elsewhere"
  })
}
