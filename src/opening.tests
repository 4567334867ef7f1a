import calls { ExportCall }
import test_tabs { css, open_tab }
import server/scenarios { anonymous, kill, start }
import ../share/clock { at }
import ./account { joined }
import ./main { play }
import ./postings { attendant_of }
import ./sample { open_resort }
import ./today { board_row, wait_until }

with scenarios

// Changes it from 08:30.
pub fn open_at(written: Str) -> ExportCall<TimeOfDay> {
  Server.opening.set(Edit.of(at("08:30"), at(written)))
}

test "only a controller sets the opening, and not from a screen that's out of date" {
  play(() => {
    (controller, ann) = (open_resort(), attendant_of("ann", ["arvenbahn"]))
    expect ann.send(open_at("09:00")) fails e and e.kind is :forbidden
    expect joined("cy").send(open_at("09:00")) fails e and e.kind is :forbidden
    expect anonymous().send(open_at("09:00")) fails e and e.kind is :signed_out
    expect controller.send(Server.opening.get()) == at("08:30")

    _ = controller.send(open_at("09:00"))
    expect controller.send(open_at("07:00")) fails e and e.code == "changed_elsewhere"
    expect controller.send(Server.opening.get()) == at("09:00")
  })
}

test "a controller sets the opening under Resort, and it survives a restart" with test_tabs {
  play(() => {
    office = open_resort().open_tab("/resort")
    expect office.value("Opens every day at") == "08:30"
    office.type("Opens every day at", "09:00")
    office.click("Set opening")
    kill()
    start([])
    office.reload()
    expect office.value("Opens every day at") == "09:00"
    expect office.texts(css(".opening h2")) == ["Opens at 09:00"]
    expect office.count(css(".map .shut")) == 0

    office.close()
    wait_until("08:45")
    expect board_row(open_tab("/lifts"), "Arvenbahn").starts_with("Arvenbahn Opens at 09:00")
  })
}

test "from midnight until the opening, and only then, every screen says that it's shut"
    with test_tabs {
  set_time_limit(5m)
  play(() => {
    controller = open_resort()
    _ = controller.send(open_at("09:10"))
    (written, is_shut) = each(("00:00", true), ("09:09", true), ("09:10", false), ("23:59", false))
    wait_until(written)

    tab = controller.open_tab("/")
    for address in [
      Text("/"),
      "/?home=arvenried",
      "/?from=arvenried&home=arvenried",
      "/?from=seeboden&home=arvenried",
      "/?from=seeboden&home=arvenried&runs=lifts_only",
    ] {
      tab.visit(address)
      shown = tab.screen()
      expect shown.contains("The resort opens at 09:10") == is_shut
      if is_shut {
        expect tab.count(css("a[href='tel:112']")) == 1
        expect not shown.contains("Leave now") and not shown.contains("min left")
      }
    }

    for (address, links) in [("/lifts", 21), ("/gates", 10)] {
      tab.visit(address)
      expect tab.count(css(".badge", text: "Opens at 09:10")) == if is_shut { links } else { 0 }
    }
  })
}
