import calls { ExportCall }
import test_tabs { css, in_row, open_tab }
import server/scenarios { TestClient, anonymous, becomes_true, kill, start, wait }
import ../share/clock { at }
import ./account { joined, sign_in_by_form }
import ./main { play }
import ./people { invited }
import ./postings { attendant_of }
import ./sample { open_resort, resort_at }
import ./today { board_row, status_now, wait_until }

with scenarios

// Ends the stop that the board shows now.
pub fn restart(id: Str) -> ExportCall<()> {
  Server.gates.report_running(id, Seen.of(status_now(id).stop?.revision else ""))
}

// An attendant's report, in place of the one that the board shows now.
pub fn report_early_closing(id: Str, written: Str?) -> ExportCall<()> {
  Server.gates.report_early_close(id, Seen.of(status_now(id).reported_close), written.map(at))
}

pub fn every_report(id: Str) -> List<ExportCall<()>> {
  [
    Server.gates.report_wait(id, 10),
    report_early_closing(id, "15:00"),
    restart(id),
    Server.gates.report_stopped(id, :wind),
  ]
}

fn lift_names(client: TestClient) -> List<Text> {
  client.send(Server.gates.mine()).map(it => copy it.link.name)
}

test "an attendant reports for their own lifts, and nobody else but a controller can" {
  play(() => {
    controller = open_resort()
    (ann, bo, cy) =
      (attendant_of("ann", ["seelift"]), attendant_of("bo", ["eislift"]), joined("cy"))
    expect lift_names(ann) == ["Seelift"] and lift_names(cy).is_empty()
    expect lift_names(controller).size == 10

    before = status_now("seelift")
    for report in every_report("seelift") {
      expect bo.send(report) fails e and e.message.starts_with("That isn't one of your lifts.")
      expect cy.send(report) fails e and e.kind is :forbidden
      expect anonymous().send(report) fails e and e.kind is :signed_out
    }

    expect status_now("seelift") == before
    for report in every_report("seelift") { ann.send(report) }
    controller.send(Server.gates.report_wait("eislift", 10))
    controller.send(restart("eislift"))
    controller.send(Server.gates.report_stopped("eislift", :wind))
    expect controller.send(report_early_closing("eislift", "15:00")) fails e
      and e.message.contains("has to be an order")
    bo.send(report_early_closing("eislift", "14:00"))
    controller.send(report_early_closing("eislift", none))
    bo.send(report_early_closing("eislift", "15:00"))
    for id in ["seelift", "eislift"] {
      after = status_now(id)
      expect after.wait == 10 and after.closes() == 15 * 60 and after.stop?.reason == :wind
    }
  })
}

test "an attendant who is taken off a lift can no longer report for it" {
  play(() => {
    (controller, (ann, ann_id)) = (open_resort(), invited("ann", :attendant))
    controller.send(Server.postings.add("seelift", ann_id))
    ann.send(Server.gates.report_wait("seelift", 5))
    controller.send(Server.postings.remove("seelift", ann_id))
    expect ann.send(Server.gates.report_wait("seelift", 0)) fails e and e.kind is :forbidden
  })
}

test "a late report of running doesn't clear a newer stop, and nor does a wait" {
  play(() => {
    _ = open_resort()
    (ann, bo) = (attendant_of("ann", ["seelift"]), attendant_of("bo", ["seelift"]))
    ann.send(Server.gates.report_stopped("seelift", :wind))
    late = restart("seelift")
    bo.send(Server.gates.report_stopped("seelift", :wind))
    expect ann.send(late) fails e and e.message.contains("has been reported stopped again")
    ann.send(Server.gates.report_wait("seelift", 0))
    expect status_now("seelift").stop is not none
    ann.send(restart("seelift"))
    expect status_now("seelift").stop is none
  })
}

test "an early closing is between now and the usual time, and isn't replaced unseen" {
  play(() => {
    (_, ann) = resort_at("14:00")
    expect ann.send(report_early_closing("seelift", "13:59")) fails e
      and e.message == "13:59 has already passed."
    expect ann.send(report_early_closing("seelift", "15:45")) fails e
      and e.message == "Choose a time before the usual 15:45."

    late = report_early_closing("seelift", "15:44")
    ann.send(report_early_closing("seelift", "14:00"))
    expect ann.send(late) fails e and e.message.contains("Someone has just changed")
    expect status_now("seelift").closes() == 14 * 60
    ann.send(report_early_closing("seelift", none))
    expect status_now("seelift").closes() == 15 * 60 + 45
  })
}

test "reports survive a restart, and only a stop lasts past Swiss midnight" {
  play(() => {
    (_, ann) = (open_resort(), attendant_of("ann", ["seelift"]))
    for report in every_report("seelift") { ann.send(report) }
    kill()
    start([])
    wait_until("23:59")
    expect status_now("seelift").wait == 10 and status_now("seelift").reported_close == 15 * 60

    wait_until("00:00")
    next_day = status_now("seelift")
    expect next_day.wait == 0 and next_day.wait_reported is none and next_day.reported_close is none
    expect next_day.stop is not none
  })
}

// ## Through the page

test "an attendant signs in to their gate, and a visitor's board follows their reports"
    with test_tabs {
  play(() => {
    _ = (open_resort(), attendant_of("ann", ["seelift"]))
    (gate, board) = (open_tab("/sign-in"), open_tab("/lifts", browser: "phone"))
    sign_in_by_form(gate, "ann", "a-password")
    expect gate.texts(css(".gate h2")) == ["Seelift"]

    gate.click("Wait of 15 min")
    gate.type("Closing early today at", "15:10")
    gate.click("Close early")
    early = "Seelift Closing early Seeboden → Gamshorn 15 min 7 min 15:45 15:10"
    expect becomes_true(5s, () => board_row(board, "Seelift") == early)
    expect gate.texts(css(".gate h3 strong")) == ["15 min", "15:10"]

    gate.click("Report stopped")
    gate.click("Wind")
    expect becomes_true(5s, () => board_row(board, "Seelift").starts_with("Seelift Stopped Wind"))

    gate.click("Report running")
    gate.click("It's running")
    gate.click("Cancel the closing at 15:10")
    gate.click("Keep it open")
    gate.type("Another wait, in minutes", "37")
    gate.click("Set wait")
    usual = "Seelift Running Seeboden → Gamshorn 37 min 7 min 15:45"
    expect becomes_true(5s, () => board_row(board, "Seelift") == usual)
  })
}

test "an attendant's mistakes are explained at the gate where they were made" with test_tabs {
  play(() => {
    _ = open_resort()
    gate = attendant_of("ann", ["seelift", "eislift"]).open_tab("/gates")
    gate.type(in_row("Seelift", "Another wait, in minutes"), "500")
    gate.click(in_row("Seelift", "Set wait"))
    expect gate.has_text(css(".gate", showing: "Seelift"), "Enter a wait from 0 to 180 minutes.")
    gate.type(in_row("Eislift", "Closing early today at"), "03:00")
    gate.click(in_row("Eislift", "Close early"))
    expect gate.has_text(css(".gate", showing: "Eislift"), "03:00 has already passed.")
  })
}

test "a report of running whose reply is lost doesn't clear the next stop" with test_tabs {
  play(() => {
    controller = open_resort()
    controller.send(Server.gates.report_stopped("seelift", :wind))
    gate = attendant_of("ann", ["seelift"]).open_tab("/gates")
    gate.set_network(each(:lost_reply(1), :late_request(5s), :repeat(5s)))
    gate.click("Report running")
    gate.click("It's running")
    controller.send(Server.gates.report_stopped("seelift", :fault))
    wait(45s)
    expect status_now("seelift").stop?.reason == :fault
    expect gate.is_visible("Report running")
  })
}

test "a tap that was meant to report a stop doesn't clear a colleague's" with test_tabs {
  play(() => {
    _ = open_resort()
    (ann, bo) = (attendant_of("ann", ["seelift"]), attendant_of("bo", ["seelift"]))
    gate = ann.open_tab("/gates")
    aimed_at = gate.bounding_box("Report stopped")

    // Both of its stations see the lift stop, and Bo is a moment quicker.
    bo.send(Server.gates.report_stopped("seelift", :fault))
    expect becomes_true(5s, () => gate.is_visible("Report running"))
    if gate.bounding_box("Report running").overlaps(aimed_at) { gate.tap("Report running") }
    wait(2s)
    expect status_now("seelift").stop is not none
  })
}

test "a stop that's reported while the question is open isn't cleared by its answer"
    with test_tabs {
  play(() => {
    controller = open_resort()
    controller.send(Server.gates.report_stopped("seelift", :wind))
    gate = attendant_of("ann", ["seelift"]).open_tab("/gates")
    gate.click("Report running")
    controller.send(Server.gates.report_stopped("seelift", :fault))
    wait(3s)
    gate.click("It's running")
    expect status_now("seelift").stop?.reason == :fault
  })
}
