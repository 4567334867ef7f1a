import test_tabs { css }
import server/scenarios { TestClient }
import ./account { signed_in }
import ./links
import ./main { play }
import ./postings { attendant_of }
import ./today { wait_until }

// Loads the sample resort, and returns its controller.
pub fn open_resort() -> TestClient {
  controller = signed_in("controller")
  controller.send(Server.sample.load())
  controller
}

// The same at this time of day. Returns the controller and Ann, who attends these lifts.
pub fn resort_at(written: Str, lift_ids: [Str] = ["seelift"]) -> (TestClient, TestClient) {
  people = (open_resort(), attendant_of("ann", lift_ids))
  wait_until(written)
  people
}

test "a controller can load the sample, but not over a resort that's there"
    with scenarios, test_tabs {
  play(() => {
    controller = signed_in("controller")
    tab = controller.open_tab("/resort")
    tab.click("Load a sample resort")
    expect tab.count(css(".areas li")) == 11 and tab.count(css("tbody tr")) == 21 + 4
    expect tab.texts(css(".buses tbody tr")) == [
      "Bus 1 Arvenried Sankt Luzi 18 12:00, 16:00, 17:15",
      "Bus 2 Sankt Luzi Arvenried 18 12:30, 16:25, 17:00, 17:45",
      "Bus 3 Sankt Luzi Tschuggen 12 12:25, 16:25, 17:36",
      "Bus 4 Tschuggen Sankt Luzi 12 12:10, 16:05, 17:30",
    ]
    expect not tab.is_visible("Load a sample resort")
    expect controller.send(Server.sample.load()) fails e and e.message.contains("has no areas")
  })
}

test "the sample passes the checks that a controller's own links get" with scenarios {
  play(() => {
    controller = open_resort()
    for listed in controller.send(Server.links.list()) {
      saved = listed.saved
      saving = Server.links.update(saved.id, calls.Edit.of(saved.link, saved.link))
      expect controller.send(saving) == saved.link
    }
  })
}
