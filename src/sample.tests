import test_tabs { css, in_row, open_tab, role }
import server/scenarios { TestClient, becomes_true }
import ./account { sign_in_by_form, signed_in }
import ./links
import ./main { play }
import ./postings { attendant_of }
import ./today { wait_until }
import ./trips { answer }

// Loads the sample resort, and returns its controller.
pub fn open_resort() -> TestClient {
  controller = signed_in("controller")
  controller.send(Server.sample.load())
  controller
}

// The same at this time of day. Returns the controller and Ann, who attends these lifts.
pub fn resort_at(written: Str, lift_ids: [Str] = ["seelift"]) -> (TestClient, TestClient) {
  people = (open_resort(), attendant_of("ann", lift_ids))
  wait_until(written)
  people
}

test "a controller can load the sample, but not over a resort that's there"
    with scenarios, test_tabs {
  play(() => {
    controller = signed_in("controller")
    tab = controller.open_tab("/resort")
    tab.click("Load a sample resort")
    expect tab.count(css(".areas li")) == 11 and tab.count(css("tbody tr")) == 21 + 4
    expect tab.texts(css(".buses tbody tr")) == [
      "Bus 1 Arvenried Sankt Luzi 18 12:00, 16:00, 17:15",
      "Bus 2 Sankt Luzi Arvenried 18 12:30, 16:25, 17:00, 17:45",
      "Bus 3 Sankt Luzi Tschuggen 12 12:25, 16:25, 17:36",
      "Bus 4 Tschuggen Sankt Luzi 12 12:10, 16:05, 17:30",
    ]
    expect not tab.is_visible("Load a sample resort")
    expect controller.send(Server.sample.load()) fails e and e.message.contains("has no areas")
  })
}

test "the example in README.md shows what it says, at each time of day" with scenarios, test_tabs {
  play(() => {
    tab = open_tab("/")
    tab.click(role(:link, "Sign in"))
    sign_in_by_form(tab, "controller", "a-password")
    tab.click("Resort")
    tab.click("Load a sample resort")
    tab.close()

    (written, shown) = each(
      ("15:00", "Leave Seeboden by 15:44 44 min left In Arvenried at 16:11, with no time to spare"),
      ("15:45", "No way to Arvenried without a bus The last departure from Seeboden without a bus"),
      ("16:45", "No way to Arvenried The last departure from Seeboden was at 15:44."),
      ("00:00", "Leave Seeboden by 15:44 In Arvenried at 16:11"),
    )
    wait_until(written)
    visitor = open_tab("/")
    visitor.type("I'm at", "Seeboden")
    visitor.type("I'm staying in", "Arvenried")
    expect answer(visitor).starts_with(shown)
    expect visitor.texts(css(".fallbacks li")).has("Arvenried with a bus Leave by 16:44")
      == (written == "15:45")
    expect visitor.is_visible("The resort opens at 08:30.") == (written == "00:00")

    gates = signed_in("controller").open_tab("/gates")
    gates.click(in_row("Seelift", "Wait of 10 min"))
    expect becomes_true(5s, () => answer(visitor).contains("15:34"))
  })
}

test "the sample passes the checks that a controller's own links get" with scenarios {
  play(() => {
    controller = open_resort()
    for listed in controller.send(Server.links.list()) {
      saved = listed.saved
      saving = Server.links.update(saved.id, calls.Edit.of(saved.link, saved.link))
      expect controller.send(saving) == saved.link
    }
  })
}
