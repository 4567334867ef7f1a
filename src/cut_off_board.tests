// The answers here were worked out by hand, from the tables in sample.stet.
import test_tabs { BrowserTab, css }
import server/scenarios { becomes_true, wait }
import ./cancellations { cancelling }
import ./cut_offs
import ./gates
import ./main { play }
import ./postings { attendant_of }
import ./sample { open_resort }
import ./today { wait_until }
import ./way_home { Line, Opens, Way, moment_at, resort_of }

with scenarios

fn listed(tab: BrowserTab, village: Str, group: Str) -> List<Text> {
  tab.texts(css("[aria-label='{village}'] .{group} li"))
}

test "a controller sees what's cut off, what's about to be and why, and what's later"
    with test_tabs {
  play(() => {
    controller = open_resort()
    wait_until("15:22")
    tab = controller.open_tab("/cut-offs")
    expect tab.texts(css(".village h2")) == ["To Arvenried", "To Sankt Luzi", "To Tschuggen"]
    expect listed(tab, "Arvenried", "ended")
      == ["Tschuggen after 15:08", "Gletschersee after 15:18"]
    expect listed(tab, "Arvenried", "ending") == [
      "15:22 Sunnegg Seelift closes 15:45 Leave now",
      "15:28 Murmelegg Seelift closes 15:45 6 min left",
      "15:29 Firnspitz Firnbahn closes 15:30 7 min left",
      "15:29 Sankt Luzi Seelift closes 15:45 7 min left",
      "15:37 Mittelgrat Seelift closes 15:45 15 min left",
      "15:44 Seeboden Seelift closes 15:45 22 min left",
    ]
    expect listed(tab, "Arvenried", "later")
      == ["16:29 Gamshorn Panorama closes 16:30", "16:59 Arvenalp Arvenpiste closes 17:00"]

    wait(62s)
    expect listed(tab, "Arvenried", "ended").last() == "Sunnegg after 15:22"

    tab.click("Blue")
    expect listed(tab, "Arvenried", "later").last() == "16:44 Arvenalp Arvenbahn closes 16:45"
    tab.click(css("[aria-label='Arvenried'] a", showing: "Arvenalp"))
    expect tab.texts(css(".answer"))[0].starts_with("Leave Arvenalp by 16:44")
  })
}

test "with buses on, the board counts them, and names one that decides a departure" with test_tabs {
  play(() => {
    controller = open_resort()
    wait_until("15:00")
    tab = controller.open_tab("/cut-offs?runs=red")
    expect listed(tab, "Arvenried", "ending").has("15:44 Seeboden Seelift closes 15:45 44 min left")
    tab.click("Use buses")
    expect listed(tab, "Arvenried", "later").has("16:44 Seeboden Waldweg closes 16:45")
    expect listed(tab, "Arvenried", "later").has("17:27 Tschuggen Bus 4 at 17:30")

    controller.send(cancelling("bus_2", "17:45"))
    expect becomes_true(
      5s,
      () => listed(tab, "Arvenried", "later").has("16:42 Seeboden Bus 2 at 17:00"),
    )
    expect tab.texts(css(".log tbody tr"))
      == ["2027-03-01 15:00 Bus 2 Departure at 17:45 cancelled Controller"]
    tab.click(css("[aria-label='Arvenried'] a", showing: "Seeboden"))
    expect tab.texts(css(".answer"))[0].starts_with("Leave Seeboden by 16:42")
  })
}

test "a row of the board leads to its route, with the board's runs and buses" with test_tabs {
  play(() => {
    controller = open_resort()
    wait_until("15:00")
    tab = controller.open_tab("/cut-offs?runs=blue&buses=on")
    tab.click(css("[aria-label='Arvenried'] a", text: "16:44 Seeboden Waldweg closes 16:45"))
    expect tab.address() == "/?from=seeboden&home=arvenried&runs=blue&buses=on"
  })
}

test "the board follows an attendant's reports, but an attendant can't open it" with test_tabs {
  play(() => {
    (tab, ann) = (open_resort().open_tab("/cut-offs"), attendant_of("ann", ["sunnelift"]))
    expect tab.count(css(".ending li, .ended li")) == 0
    ann.send(Server.gates.report_stopped("sunnelift", :wind))
    expect becomes_true(5s, () => listed(tab, "Tschuggen", "ended").size == 9)
    expect listed(tab, "Tschuggen", "later") == ["16:44 Sunnegg Kanonenrohr closes 16:45"]
    expect ann.send(Server.cut_offs.board(:black)) fails e and e.kind is :forbidden
    expect not ann.open_tab("/").is_visible("Cut-offs")
  })
}

test "the lift that decides a departure is found even if there's a queue for it" with test_tabs {
  play(() => {
    controller = open_resort()
    controller.send(Server.gates.report_wait("seelift", 10))
    later = listed(controller.open_tab("/cut-offs"), "Arvenried", "later")
    expect later.has("15:20 Firnspitz Seelift closes 15:45")
  })
}

test "the earliest are listed first, and each time names a lift, run or bus that's after it" (
  ways: List<Way>,
  lines: List<Line>,
  opens: Opens,
  ability: Ability,
) {
  db = resort_of(ways, lines, opens)
  buses = today.all_buses(db, moment_at(0))
  (all_areas, statuses) = (areas.from_the_top(db), today.all_statuses(db, moment_at(0)))
  for village in areas.villages(all_areas) {
    rows = cut_offs_from(village, all_areas, statuses, buses, db.opens(), ability).cut_offs
    times = rows.map(row => row.leave_by else -1)
    expect times.size == 3 and times == times.sorted()
    for row in rows {
      expect (row.bottleneck is none) == (row.leave_by is none)
      if row.bottleneck is some(named) and row.leave_by is some(leave_by) {
        expect db.opens() <= leave_by < named.time
        if named.is_bus {
          status = buses.first_where(it => it.bus.name == named.name) else never
          expect status.running().has(named.time)
        } else {
          status = statuses.first_where(it => it.link.name == named.name) else never
          expect named.time == status.closes() and status.stop is none and status.closure is none
        }
      }
    }
  }
}
