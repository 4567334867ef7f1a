import calls { Seen }
import test_tabs { css }
import server/scenarios { TestClient, move_clock }
import ./account { signed_in }
import ./gates { report_early_closing, restart }
import ./main { play }
import ./orders
import ./postings { attendant_of }
import ./sample { open_resort }
import ./today { status_now }

with scenarios

// The newest line is first.
pub fn logged(controller: TestClient) -> List<Text> {
  controller.send(Server.log.latest()).map(line => "{line.link_name}: {line.what}, {line.who}")
}

test "the log lists each report and order under its sender, but none that was refused"
    with test_tabs {
  play(() => {
    (controller, ann) = (open_resort(), attendant_of("ann", ["seelift"]))
    ann.send(Server.gates.report_wait("seelift", 10))
    ann.send(report_early_closing("seelift", "15:00"))
    ann.send(report_early_closing("seelift", none))
    ann.send(Server.gates.report_stopped("seelift", :wind))
    ann.send(restart("seelift"))
    controller.send(Server.orders.close("seelift", :unstated))
    expect ann.send(restart("seelift")) fails _
    closure = status_now("seelift").closure else never
    controller.send(Server.orders.reopen("seelift", Seen.of(closure.revision)))
    controller.send(Server.orders.close_early("seeweg", Seen.of(none), clock.at("14:00")))

    expect controller.open_tab("/cut-offs").texts(css(".log tbody tr")) == [
      "2027-03-01 10:00 Seeweg Ordered to close at 14:00 Controller",
      "2027-03-01 10:00 Seelift Reopened Controller",
      "2027-03-01 10:00 Seelift Closed Controller",
      "2027-03-01 10:00 Seelift Running ann",
      "2027-03-01 10:00 Seelift Stopped (wind) ann",
      "2027-03-01 10:00 Seelift Early closing cancelled ann",
      "2027-03-01 10:00 Seelift Closing early at 15:00 ann",
      "2027-03-01 10:00 Seelift Wait of 10 min ann",
    ]
    expect ann.send(Server.log.latest()) fails e and e.kind is :forbidden
  })
}

test "a line is dropped once it's a week old" {
  play(() => {
    _ = open_resort()
    for minutes in 1..=3 {
      signed_in("controller").send(Server.gates.report_wait("seelift", minutes))
      move_clock(4 * 24h)
    }

    kept = signed_in("controller").send(Server.log.latest())
    expect kept.map(line => copy line.what) == ["Wait of 3 min", "Wait of 2 min"]
  })
}

test "the latest 200 lines are shown" {
  play(() => {
    (controller, ann) = (open_resort(), attendant_of("ann", ["seelift"]))
    controller.send(Server.orders.close("seeweg", :wind))
    for _ in 0..199 { ann.send(Server.gates.report_wait("seelift", 5)) }
    lines = logged(controller)
    expect lines.size == 200 and lines.last() == "Seeweg: Closed (wind), Controller"

    ann.send(Server.gates.report_wait("seelift", 5))
    expect logged(controller) == List.filled(200, Text("Seelift: Wait of 5 min, ann"))
  })
}
