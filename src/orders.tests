import calls { ExportCall }
import tasks
import test_tabs { css, in_row, role }
import server/scenarios { becomes_true, wait }
import ../share/clock { at }
import ./gates { report_early_closing, restart }
import ./main { play }
import ./postings { attendant_of }
import ./sample { open_resort }
import ./today { board_row, status_now, wait_until }

with scenarios

// Ends the closure that the board shows now.
fn reopening(id: Str) -> ExportCall<()> {
  Server.orders.reopen(id, Seen.of(status_now(id).closure?.revision else ""))
}

// A controller's order, in place of the one that the board shows now.
pub fn order_early_closing(id: Str, written: Str?) -> ExportCall<()> {
  Server.orders.close_early(id, Seen.of(status_now(id).ordered_close), written.map(at))
}

test "an attendant can't reopen a lift that the controller has closed, even the next day" {
  play(() => {
    (controller, ann) = (open_resort(), attendant_of("ann", ["seelift"]))
    controller.send(Server.orders.close("seelift", :wind))
    wait_until("09:00")
    expect ann.send(restart("seelift")) fails e
      and e.message == "The controller has closed Seelift, and has to reopen it first."
    expect ann.send(reopening("seelift")) fails e and e.kind is :forbidden
    for report in gates.every_report("seelift") {
      ann.send(report) catch _ {}
    }

    expect status_now("seelift").condition(9 * 60) is :closed
  })
}

test "a lift that's reopened stays stopped until its gate says otherwise" {
  play(() => {
    (controller, ann) = (open_resort(), attendant_of("ann", ["seelift"]))
    controller.send(Server.orders.close("seelift", :wind))
    ann.send(Server.gates.report_stopped("seelift", :fault))
    controller.send(reopening("seelift"))
    expect status_now("seelift").condition(10 * 60) is :stopped
    ann.send(restart("seelift"))
    expect status_now("seelift").condition(10 * 60) is :running
  })
}

test "an attendant can bring the controller's early closing forward, but can't put it off" {
  play(() => {
    (controller, ann) = (open_resort(), attendant_of("ann", ["seelift"]))
    controller.send(order_early_closing("seelift", "15:00"))
    expect ann.send(report_early_closing("seelift", "15:30")) fails e
      and e.message == "The controller is closing it at 15:00, so choose an earlier time."
    ann.send(report_early_closing("seelift", "14:30"))
    expect status_now("seelift").closes() == 14 * 60 + 30
    ann.send(report_early_closing("seelift", none))
    expect ann.send(order_early_closing("seelift", none)) fails e and e.kind is :forbidden
    expect status_now("seelift").closes() == 15 * 60

    wait_until("00:00")
    expect status_now("seelift").closes() == 15 * 60 + 45
  })
}

test "a late Reopen doesn't undo a newer closure" {
  play(() => {
    controller = open_resort()
    controller.send(Server.orders.close("seeweg", :wind))
    late = reopening("seeweg")
    controller.send(reopening("seeweg"))
    controller.send(Server.orders.close("seeweg", :wind))
    expect controller.send(late) fails e and e.message.contains("has been closed again")
  })
}

test "when two attendants and the controller act at once, nothing is lost and the lift is closed" {
  play(() => {
    controller = open_resort()
    (ann, bo) = (attendant_of("ann", ["seelift"]), attendant_of("bo", ["seelift"]))
    ann.send(Server.gates.report_stopped("seelift", :fault))
    acts = [
      (copy ann, restart("seelift")),
      (ann, Server.gates.report_wait("seelift", 20)),
      (bo, report_early_closing("seelift", "15:00")),
      (controller, Server.orders.close("seelift", :wind)),
    ]

    simulate(only: [], () => {
      replies = tasks.map_index(acts.size, i => acts[i].0.post_call(acts[i].1))
      after = status_now("seelift")
      expect after.closure?.reason == :wind and after.wait == 20 and after.closes() == 15 * 60
      expect (after.stop is none) == (replies[0].status() == 200)
    })
  })
}

// ## Through the page

test "a controller closes and reopens a lift, and its gate is told" with test_tabs {
  play(() => {
    (office, ann) = (open_resort().open_tab("/lifts"), attendant_of("ann", ["seelift"]))
    ann.send(Server.gates.report_stopped("seelift", :fault))
    gate = ann.open_tab("/gates")
    expect office.texts("Close or reopen Seelift") == ["Close"]
    office.click("Close or reopen Seelift")
    office.type("Reason", "Avalanche risk")
    office.click("Close now")
    expect board_row(office, "Seelift").starts_with("Seelift Closed Avalanche risk")
    expect becomes_true(5s, () => gate.has_text(css(".gate"), "Only the controller can reopen it."))
    expect not gate.is_visible("Report running")

    expect office.texts("Close or reopen Seelift") == ["Reopen"]
    office.click("Close or reopen Seelift")
    office.click("Reopen")
    office.click("Reopen it")
    expect becomes_true(5s, () => gate.is_visible("Report running"))
    gate.visit("/lifts")
    expect not gate.is_visible("Close or reopen Seelift")
  })
}

test "a controller closes a run early, and changes their mind" with test_tabs {
  play(() => {
    office = open_resort().open_tab("/lifts")
    office.click("Close or reopen Seeweg")
    office.type("Close early today at", "14:00")
    office.click("Close early")
    expect board_row(office, "Seeweg")
      == "Seeweg Closing early Mittelgrat → Seeboden 7 min 16:30 14:00 Close"
    office.click("Close or reopen Seeweg")
    office.click("Cancel the closing at 14:00")
    office.click("Keep it open")
    expect board_row(office, "Seeweg") == "Seeweg Open Mittelgrat → Seeboden 7 min 16:30 Close"
  })
}

test "a press of running that's overtaken by a closure is refused, with the reason" with test_tabs {
  play(() => {
    controller = open_resort()
    controller.send(Server.gates.report_stopped("seelift", :fault))
    gate = attendant_of("ann", ["seelift"]).open_tab("/gates")
    gate.set_network(:late_request(2s))
    gate.click("Report running")
    gate.click("It's running")
    controller.send(Server.orders.close("seelift", :wind))
    wait(5s)
    expect gate.has_text(
      css("body"),
      "The controller has closed Seelift, and has to reopen it first.",
    )
  })
}

// A colleague's change can put any button under a finger that's already on its way down.
test "no single tap on any button reopens a lift, or puts off its closing" with test_tabs {
  set_time_limit(5m)
  play(() => {
    (controller, ann) = (open_resort(), attendant_of("ann", ["seelift"]))
    ann.send(Server.gates.report_stopped("seelift", :fault))
    ann.send(report_early_closing("seelift", "14:00"))
    controller.send(order_early_closing("seelift", "15:00"))
    (client, is_at_gate) = each((copy ann, true), (copy controller, true), (copy controller, false))
    if not is_at_gate { controller.send(Server.orders.close("seelift", :wind)) }

    tab = client.open_tab(if is_at_gate { "/gates" } else { "/lifts" })
    if not is_at_gate { tab.click("Close or reopen Seelift") }
    buttons = "[aria-label='Seelift'] button:not(.icon)"
    (labels, before) = (tab.texts(css(buttons)), status_now("seelift"))
    expect labels.size >= 3
    for label in labels {
      tab.tap(css(buttons, text: label))
      wait(1s)
      after = status_now("seelift")
      expect (after.stop is not none, after.closure, after.reported_close, after.ordered_close)
        == (true, before.closure, before.reported_close, before.ordered_close)
      if tab.is_visible(role(:button, "Cancel")) { tab.click("Cancel") }
    }
  })
}

test "an attendant can't reopen a lift that the controller closed early from the gates' screen"
    with test_tabs {
  play(() => {
    (office, ann) = (open_resort().open_tab("/gates"), attendant_of("ann", ["seelift"]))
    office.type(in_row("Seelift", "Closing early today at"), "10:01")
    office.click(in_row("Seelift", "Close early"))
    office.click("Close it at 10:01")
    wait(2m)
    ann.send(report_early_closing("seelift", none))
    expect status_now("seelift").condition(10 * 60 + 2) is :finished

    office.click("Cancel the order to close at 10:01")
    office.click("Keep it open")
    expect status_now("seelift").condition(10 * 60 + 2) is :running
  })
}
