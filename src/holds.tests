// The answers here were worked out by hand, from the tables in sample.stet.
import calls { Edit, ExportCall }
import tasks
import test_tabs { BrowserTab, css, in_row, open_tab }
import server/scenarios { TestClient, anonymous, becomes_true, kill, start, wait }
import ../share/clock { at }
import ../share/resort { Link }
import ./account { joined }
import ./cut_offs
import ./gates { report_early_closing, restart }
import ./links { SavedLink, set_usual_close }
import ./log { logged }
import ./main { play }
import ./orders { order_early_closing }
import ./people { invited }
import ./postings { attendant_of }
import ./sample { open_resort, resort_at }
import ./today { board_row, status_now, wait_until }
import ./trips { answer, last_trip }
import ./warnings { even_with_buses, warning }

with scenarios

// Moves the closing time that the board shows now.
pub fn press_hold(id: Str) -> ExportCall<()> {
  shown = status_now(id)
  Server.holds.hold(id, Seen.of(shown.closes()), shown.ordered_close)
}

// The Seelift's condition and closing time.
fn seelift() -> Text {
  status = status_now("seelift")
  minute = clock.minute_of(today.at_resort(Clock.now()).time)
  "{status.condition_text(minute)}, {clock.text(status.closes())}"
}

// Returns why it was refused, having checked that nothing changed.
fn refusal(controller: TestClient, sender: TestClient, call: ExportCall<()>) -> Text {
  before = (controller.send(Server.today.statuses()), logged(controller))
  sender.send(call) catch e {
    expect (controller.send(Server.today.statuses()), logged(controller)) == before
    return e.message
  }

  "accepted"
}

test "three holds are the most, and they last through a restart but not the night" {
  play(() => {
    (controller, ann) = resort_at("15:40")
    for _ in 0..3 { ann.send(press_hold("seelift")) }
    expect seelift() == "Open late, 16:15" and last_trip() == "16:14 to 16:41"
    expect refusal(controller, ann, press_hold("seelift"))
      == "Seelift can't be held more than 30 minutes past its usual 15:45."

    kill()
    start([])
    expect last_trip() == "16:14 to 16:41"
    wait_until("00:00")
    expect status_now("seelift").held_close is none
    wait_until("09:00")
    expect seelift() == "Running, 15:45" and last_trip() == "15:44 to 16:11"
    ann.send(press_hold("seelift"))
    expect seelift() == "Open late, 15:55"
  })
}

test "a hold moves an early closing, which ends once it reaches the usual time" {
  play(() => {
    (_, ann) = resort_at("14:50")
    (early, shown, last, still_reported) = each(
      ("15:00", "Closing early, 15:10", "15:09", true),
      ("15:35", "Running, 15:45", "15:44", false),
      ("15:40", "Open late, 15:50", "15:49", false),
    )
    ann.send(report_early_closing("seelift", early))
    ann.send(press_hold("seelift"))
    expect seelift() == shown and last_trip().starts_with(last)
    expect (status_now("seelift").reported_close is not none) == still_reported
  })
}

test "a press that would pass the 30 minutes isn't cut short to fit" {
  play(() => {
    (controller, ann) = resort_at("15:30")
    ann.send(report_early_closing("seelift", "15:36"))
    for _ in 0..3 { ann.send(press_hold("seelift")) }
    expect seelift() == "Open late, 16:06"
    expect refusal(controller, controller, press_hold("seelift")).contains("more than 30 minutes")
  })
}

test "the held time stands in for the usual one, until that's edited" {
  play(() => {
    (controller, ann) = resort_at("15:40")
    for _ in 0..2 { ann.send(press_hold("seelift")) }
    too_late = "It's held until 16:05, so choose an earlier time."
    expect refusal(controller, ann, report_early_closing("seelift", "16:05")) == too_late
    ann.send(report_early_closing("seelift", "15:50"))
    expect seelift() == "Closing early, 15:50" and last_trip().starts_with("15:49")
    ann.send(report_early_closing("seelift", none))
    expect seelift() == "Open late, 16:05" and last_trip().starts_with("16:04")

    // The same goes for a controller's, and for its warning.
    expect refusal(controller, controller, order_early_closing("seelift", "16:05")) == too_late
    expect controller.send(Server.cut_offs.if_closed_early("seelift", at("16:05"))) fails e
      and e.message == too_late
    _ = controller.send(Server.cut_offs.if_closed_early("seelift", at("16:04")))
    controller.send(order_early_closing("seelift", "15:45"))
    expect seelift() == "Closing early, 15:45"
    controller.send(order_early_closing("seelift", none))
    expect seelift() == "Open late, 16:05"

    set_usual_close(controller, "seelift", "15:48")
    expect seelift() == "Running, 15:48" and last_trip().starts_with("15:47")
    set_usual_close(controller, "seelift", "15:45")
    expect seelift() == "Running, 15:45"
  })
}

test "holding an early closing doesn't shorten an earlier hold, and can pass it" {
  play(() => {
    (_, ann) = resort_at("15:40")
    for _ in 0..2 { ann.send(press_hold("seelift")) }
    ann.send(report_early_closing("seelift", "15:50"))
    ann.send(press_hold("seelift"))
    expect seelift() == "Closing early, 16:00"
    (next, shown) =
      each((report_early_closing("seelift", none), "16:05"), (press_hold("seelift"), "16:10"))
    ann.send(next)
    expect seelift() == "Open late, {shown}"
  })
}

test "yesterday's hold doesn't allow a later early closing" {
  play(() => {
    (controller, ann) = resort_at("15:40")
    ann.send(press_hold("seelift"))
    wait_until("15:00")
    expect refusal(controller, ann, report_early_closing("seelift", "15:50"))
      == "Choose a time before the usual 15:45."
  })
}

test "a hold outlasts a stop and any other edit, and goes with its lift" {
  play(() => {
    (controller, ann) = resort_at("15:40")
    ann.send(press_hold("seelift"))
    ann.send(Server.gates.report_stopped("seelift", :wind))
    expect seelift() == "Stopped, 15:55" and last_trip() == "none"
    ann.send(restart("seelift"))

    link = status_now("seelift").link
    edited = Link { ..link, name: "Seesessel", minutes: 8 }
    _ = controller.send(Server.links.update("seelift", Edit.of(link, edited)))
    expect seelift() == "Open late, 15:55" and last_trip() == "15:54 to 16:22"
    controller.send(Server.links.remove(Seen.of(SavedLink { id: "seelift", link: edited })))
    expect last_trip() == "none"
  })
}

test "a controller's hold only helps until another lift decides the departure" {
  play(() => {
    (controller, _) = resort_at("15:10")
    expect last_trip("gletschersee", "sankt_luzi").starts_with("15:14")
    controller.send(press_hold("eislift"))
    expect status_now("eislift").closes() == 15 * 60 + 25
    expect last_trip("gletschersee", "sankt_luzi").starts_with("15:19")

    village = copy controller.send(Server.cut_offs.board(:red)).villages[1]
    row = village.cut_offs.first_where(it => it.name == "Gletschersee") else never
    expect village.name == "Sankt Luzi" and row.leave_by == 15 * 60 + 19
    expect row.bottleneck?.name == "Firnbahn"
  })
}

test "a hold is refused once the closing minute has come" {
  play(() => {
    (written, reply) = each(
      ("15:44", "accepted"),
      ("15:45", "Seelift closed at 15:45, so it's too late to hold it."),
    )
    (controller, ann) = resort_at(written)
    expect refusal(controller, ann, press_hold("seelift")) == reply
  })
}

test "a hold is refused from the wrong person, for a run, and while stopped or closed" {
  play(() => {
    cy = joined("cy")
    (controller, ann) = resort_at("15:40")
    expect refusal(controller, ann, press_hold("gratlift")).starts_with("That isn't one of your")
    expect refusal(controller, cy, press_hold("seelift")).starts_with("That isn't one of your")
    expect anonymous().send(press_hold("seelift")) fails e and e.kind is :signed_out
    expect refusal(controller, controller, press_hold("waldweg"))
      == "Waldweg is a run, and has no gate."
    expect controller.send(Server.holds.hold("bus_2", Seen.of(0))) fails e and e.kind is :not_found

    ann.send(Server.gates.report_stopped("seelift", :wind))
    expect refusal(controller, ann, press_hold("seelift"))
      == "Seelift is stopped, so it can't be held."
    ann.send(restart("seelift"))
    controller.send(Server.orders.close("seelift", :wind))
    expect refusal(controller, ann, press_hold("seelift"))
      == "The controller has closed Seelift, so it can't be held."
  })
}

test "no hold goes past 23:59" {
  play(() => {
    (controller, ann) = resort_at("15:40")
    set_usual_close(controller, "seelift", "23:50")
    expect refusal(controller, ann, press_hold("seelift")) == "Seelift can't be held past 23:59."
    set_usual_close(controller, "seelift", "23:49")
    ann.send(press_hold("seelift"))
    expect seelift() == "Open late, 23:59"
    expect refusal(controller, ann, press_hold("seelift")) == "Seelift can't be held past 23:59."
  })
}

test "an attendant can hold a lift up to the controller's closing, and only a controller past it" {
  play(() => {
    (controller, ann) = resort_at("14:50")
    controller.send(order_early_closing("seelift", "15:25"))
    ann.send(report_early_closing("seelift", each("15:15", "15:25")))
    if seelift() == "Closing early, 15:15" { ann.send(press_hold("seelift")) }
    expect refusal(controller, ann, press_hold("seelift"))
      == "The controller is closing Seelift at 15:25. Ask the controller to hold it."

    controller.send(press_hold("seelift"))
    expect seelift() == "Closing early, 15:35"
    expect refusal(controller, ann, press_hold("seelift")).contains("closing Seelift at 15:35")
    controller.send(press_hold("seelift"))
    expect seelift() == "Running, 15:45" and status_now("seelift").ordered_close is none
    ann.send(press_hold("seelift"))
    expect seelift() == "Open late, 15:55"
  })
}

test "an attendant's early closing that a controller holds becomes an order" {
  play(() => {
    (controller, ann) = resort_at("14:50")
    ann.send(report_early_closing("seelift", "15:00"))
    if each(true, false) {
      controller.send(order_early_closing("seelift", each("15:05", "15:30")))
    }

    controller.send(press_hold("seelift"))
    after = status_now("seelift")
    expect after.ordered_close == 15 * 60 + 10 and after.reported_close is none
    ann.send(report_early_closing("seelift", none))
    expect seelift() == "Closing early, 15:10"
  })
}

test "when three people hold it at once, it moves once, and a wait beside them isn't lost" {
  play(() => {
    controller = open_resort()
    (ann, bo) = (attendant_of("ann", ["seelift"]), attendant_of("bo", ["seelift"]))
    acts = [
      (copy ann, press_hold("seelift")),
      (bo, press_hold("seelift")),
      (copy controller, press_hold("seelift")),
      (ann, Server.gates.report_wait("seelift", 5)),
    ]

    simulate(only: [], () => {
      replies = tasks.map_index(acts.size, i => acts[i].0.post_call(acts[i].1))
      expect replies[..3].count(reply => reply.status() == 200) == 1
      after = status_now("seelift")
      expect after.closes() == 15 * 60 + 55 and after.wait == 5
      expect logged(controller).count(line => line.contains("Held until")) == 1
    })
  })
}

test "an order that's sent at the same time as a controller's hold stands, whichever is first" {
  play(() => {
    (controller, ann) = (open_resort(), attendant_of("ann", ["seelift"]))
    (colleague, _) = invited("cy", :controller)
    ann.send(report_early_closing("seelift", "15:40"))
    acts = [
      (controller, press_hold("seelift")),
      (colleague, order_early_closing("seelift", "15:42")),
    ]
    simulate(only: [], () => {
      replies = tasks.map_index(acts.size, i => acts[i].0.post_call(acts[i].1))
      expect replies[1].status() == 200 and status_now("seelift").ordered_close == 15 * 60 + 42
    })
  })
}

test "an order that has been moved or withdrawn refuses a controller's hold, but not an attendant's" {
  play(() => {
    (controller, ann) = resort_at("14:50")
    ann.send(report_early_closing("seelift", "15:00"))
    controller.send(order_early_closing("seelift", "15:30"))
    pressed = press_hold("seelift")
    (ordered, change) = each(
      (some("15:20"), "ordered Seelift closed by 15:20"),
      (none, "cancelled the order to close Seelift"),
    )
    controller.send(order_early_closing("seelift", ordered))
    expect refusal(controller, controller, pressed)
      == "A controller has just {change}. Check it, and try again."

    ann.send(pressed)
    expect seelift() == "Closing early, 15:10"
    expect status_now("seelift").ordered_close.map(clock.text) == ordered
  })
}

// ## Through the page

const button = "Hold 10 more minutes"

fn closing_shown(gate: BrowserTab) -> Text {
  "Closes {gate.texts(css(".gate-part:last-child h3 > *")).join(" ")}"
}

test "a hold asks first, and then every open page follows it" with test_tabs {
  play(() => {
    (controller, ann) = resort_at("15:40")
    gate = ann.open_tab("/gates")
    visitor = open_tab("/?from=seeboden&home=arvenried&runs=red", browser: "phone")
    board = open_tab("/lifts", browser: "kiosk")
    gate.click(button)
    expect gate.is_visible("Hold Seelift open until 15:55?")
    gate.click("Cancel")
    expect seelift() == "Running, 15:45" and logged(controller).is_empty()

    gate.click(button)
    gate.click("Hold it")
    expect closing_shown(gate) == "Closes 15:55 usually 15:45"
    expect becomes_true(5s, () => answer(visitor).starts_with("Leave Seeboden by 15:54"))
    expect visitor.has_text(css("main"), "Closes 15:55") and visitor.has_text(css("main"), "16:21")
    expect last_trip() == "15:54 to 16:21" and last_trip("mittelgrat").starts_with("15:47")
    open_late = "Seelift Open late Seeboden → Gamshorn – 7 min 15:45 15:55"
    expect becomes_true(5s, () => board_row(board, "Seelift") == open_late)

    office = controller.open_tab("/cut-offs?runs=red")
    expect office.texts(css("[aria-label='Arvenried'] li", showing: "Mittelgrat"))
      == ["15:47 Mittelgrat Seelift closes 15:55 7 min left"]
    expect office.texts(css(".log tbody tr")) == ["2027-03-01 15:40 Seelift Held until 15:55 ann"]

    for tab in [gate, visitor, office] { tab.close() }
    wait_until("15:54")
    expect board_row(board, "Seelift") == open_late
    wait(62s)
    expect board_row(board, "Seelift").starts_with("Seelift Closed for the day")
  })
}

test "of two who are asked about the same time, the second is refused" with test_tabs {
  play(() => {
    (controller, ann) = resort_at("15:40")
    (first, second) = (ann.open_tab("/gates"), attendant_of("bo", ["seelift"]).open_tab("/gates"))
    for gate in [copy first, copy second] {
      gate.click(button)
      expect gate.is_visible("Hold Seelift open until 15:55?")
    }

    first.click("Hold it")
    wait(each(0s, 5s))  // After that long, the card behind Bo's question has the new time.
    second.click("Hold it")
    expect second.has_text(css("body"), "Seelift's closing time has changed to 15:55.")
    expect seelift() == "Open late, 15:55"
    expect logged(controller) == ["Seelift: Held until 15:55, ann"]

    // Once he has seen that, his next press counts.
    expect becomes_true(5s, () => closing_shown(second).starts_with("Closes 15:55"))
    second.click(button)
    expect second.is_visible("Hold Seelift open until 16:05?")
    second.click("Hold it")
    expect seelift() == "Open late, 16:05"
  })
}

test "the warning before a closing counts the hold" with test_tabs {
  play(() => {
    (controller, ann) = resort_at("15:40")
    ann.send(press_hold("seelift"))
    wait_until("15:50")
    tab = controller.open_tab("/lifts")
    tab.click("Close or reopen Seelift")
    expect warning(tab) == ["From Arvenried", "For Blue, Red and Black: Seeboden"]
    expect tab.texts(css(".bus-losses strong")) == ["Even with buses"]
    expect even_with_buses(tab).is_empty()
    expect tab.is_visible("It usually closes at 15:45. Today it's been held until 15:55.")
  })
}

test "a gate follows holds and early closings in turn, and says why a press won't do"
    with test_tabs {
  play(() => {
    (_, ann) = resort_at("15:40")
    (gate, board) = (ann.open_tab("/gates"), open_tab("/lifts", browser: "phone"))
    for _ in 0..3 {
      gate.click(button)
      gate.click("Hold it")
    }

    gate.click(button)
    expect gate.has_text(css("body"), "can't be held more than 30 minutes past its usual 15:45.")
    expect not gate.is_visible("Hold it")

    gate.type("Closing early today at", "15:50")
    gate.click("Close early")
    gate.click(button)
    gate.click("Hold it")
    expect closing_shown(gate) == "Closes 16:00 usually 15:45"
    expect gate.is_visible("Without an early closing, it's held until 16:15.")
    early = "Seelift Closing early Seeboden → Gamshorn – 7 min 16:15 16:00"
    expect becomes_true(5s, () => board_row(board, "Seelift") == early)

    gate.click("Cancel the closing at 16:00")
    gate.click("Keep it open")
    expect closing_shown(gate) == "Closes 16:15 usually 15:45"
  })
}

test "a controller has the button on every lift, and can hold their own order" with test_tabs {
  play(() => {
    (controller, ann) = resort_at("14:50")
    controller.send(order_early_closing("seelift", "15:00"))
    (gate, office) = (ann.open_tab("/gates"), controller.open_tab("/gates"))
    gate.click(button)
    expect gate.has_text(css("body"), "Ask the controller to hold it.")
    expect office.count(css(".gate button", text: button)) == 10
    office.click(in_row("Seelift", button))
    office.click("Hold it")
    expect seelift() == "Closing early, 15:10"
  })
}

test "a controller's hold is refused if an order came after they pressed" with test_tabs {
  play(() => {
    (controller, ann) = resort_at("15:30")
    (colleague, _) = invited("cy", :controller)
    ann.send(report_early_closing("seelift", "15:40"))
    office = controller.open_tab("/gates")
    office.click(in_row("Seelift", button))
    expect office.is_visible("Hold Seelift open until 15:50?")

    ordered = each("15:42", "15:40")
    colleague.send(order_early_closing("seelift", ordered))
    wait(each(0s, 5s))  // After that long, the card behind the question has the order.
    office.click("Hold it")
    reason = "A controller has just ordered Seelift closed by {ordered}. Check it, and try again."
    expect office.has_text(css("body"), reason)
    expect seelift() == "Closing early, 15:40"
    expect status_now("seelift").ordered_close.map(clock.text) == ordered
    expect not logged(controller).any(line => line.contains("Held until"))

    expect office.is_visible("The controller has ordered it closed by {ordered}.")
    office.click(in_row("Seelift", button))
    office.click("Hold it")
    expect seelift() == "Open late, 15:50" and status_now("seelift").ordered_close is none
  })
}

test "a hold that's sent twice only counts once" with test_tabs {
  play(() => {
    (controller, ann) = resort_at("15:40")
    gate = ann.open_tab("/gates")
    gate.click(button)
    gate.set_network(each(:lost_reply(1), :late_request(5s), :repeat(5s)))
    gate.click("Hold it")
    wait(45s)
    expect seelift() == "Open late, 15:55" and logged(controller).size == 1
    expect not gate.has_text(css("body"), "has changed")
  })
}

// ## The last riders

// The open question, and each of its warnings.
fn asked(gate: BrowserTab) -> List<Text> {
  gate.texts(css("dialog h2, dialog p:not([role=status])"))
}

fn closes(id: Str) -> Text { clock.text(status_now(id).closes()) }

const stranded_at_gamshorn = "The last riders reach Gamshorn at 16:37, and can get to no village."

test "a hold that would leave its last riders with no way down says so, and can still be made"
    with test_tabs {
  play(() => {
    (controller, ann) = resort_at("15:55", ["gamslift"])
    gate = each(ann, controller).open_tab("/gates")
    for until in ["16:10", "16:20"] {
      gate.click(in_row("Gamslift", button))
      expect asked(gate) == ["Hold Gamslift open until {until}?"]
      gate.click("Hold it")
    }

    gate.click(in_row("Gamslift", button))
    expect asked(gate) == ["Hold Gamslift open until 16:30?", stranded_at_gamshorn]
    (reply, closing) = each(("Cancel", "16:20"), ("Hold it", "16:30"))
    gate.click(reply)
    expect closes("gamslift") == closing and asked(gate).is_empty()
  })
}

test "the question says if only a black run is left, and keeps up with closings" with test_tabs {
  play(() => {
    (controller, ann) = resort_at("15:10", ["eislift"])
    gate = ann.open_tab("/gates")
    gate.click(button)
    riders = "The last riders reach Firnspitz at 15:34"
    expect asked(gate) == [
      "Hold Eislift open until 15:25?",
      "{riders}, and can only get to a village by a black run.",
    ]

    controller.send(Server.orders.close("moraine", :avalanche_risk))
    expect becomes_true(5s, () => asked(gate)[1..] == ["{riders}, and can get to no village."])
  })
}

test "none of the Seelift's three holds has a warning" with test_tabs {
  play(() => {
    (_, ann) = resort_at("15:10")
    gate = ann.open_tab("/gates")
    for until in ["15:55", "16:05", "16:15"] {
      gate.click(button)
      expect asked(gate) == ["Hold Seelift open until {until}?"]
      gate.click("Hold it")
    }
  })
}

test "the question about a two-way lift names each end" with test_tabs {
  play(() => {
    (controller, ann) = resort_at("15:20", ["firnbahn"])
    gate = ann.open_tab("/gates")
    controller.send(Server.gates.report_stopped("luzibahn", :fault))
    for id in ["seeweg", "murmelweg"] { controller.send(Server.orders.close(id, :unstated)) }
    gate.click(button)
    expect asked(gate) == [
      "Hold Firnbahn open until 15:40?",
      "The last riders reach Firnspitz at 15:46, and can only get to a village by a black run.",
      "The last riders reach Mittelgrat at 15:46, and can get to no village.",
    ]
  })
}

test "the question says nothing of an end that's a village" with test_tabs {
  play(() => {
    (_, ann) = resort_at("16:40", ["arvenbahn"])
    gate = ann.open_tab("/gates")
    gate.click(button)
    expect asked(gate) == [
      "Hold Arvenbahn open until 16:55?",
      "The last riders reach Arvenalp at 17:03, and can get to no village.",
    ]
  })
}

test "a lift that would still close by the opening has no last riders" with test_tabs {
  play(() => {
    (controller, ann) = resort_at("07:00")
    for id in ["panorama", "gamsweg"] { controller.send(Server.orders.close(id, :unstated)) }
    ann.send(report_early_closing("seelift", "08:20"))
    gate = ann.open_tab("/gates")
    gate.click(button)
    expect asked(gate) == ["Hold Seelift open until 08:30?"]
    gate.click("Hold it")
    gate.click(button)
    expect asked(gate) == [
      "Hold Seelift open until 08:40?",
      "The last riders reach Gamshorn at 08:46, and can get to no village.",
    ]
  })
}

test "the last riders can arrive after midnight" with test_tabs {
  play(() => {
    (controller, ann) = resort_at("23:40")
    set_usual_close(controller, "seelift", "23:45")
    gate = ann.open_tab("/gates")
    gate.click(button)
    expect asked(gate) == [
      "Hold Seelift open until 23:55?",
      "The last riders reach Gamshorn at 00:01, and can get to no village.",
    ]
  })
}

fn gate_before_third_hold() -> BrowserTab {
  (controller, ann) = resort_at("15:55", ["gamslift"])
  gate = ann.open_tab("/gates")
  for _ in 0..2 { controller.send(press_hold("gamslift")) }
  wait(3s)
  gate
}

test "nobody can agree to a hold before its warning has come" with test_tabs {
  play(() => {
    gate = gate_before_third_hold()
    gate.set_network(:late_reply(1.5s), only: "gamslift")
    gate.click(button)
    expect asked(gate)[1..] == ["Finding out whether the last riders can get to a village…"]
    expect gate.is_disabled("Hold it")
    wait(2s)
    expect asked(gate)[1..] == [stranded_at_gamshorn] and gate.is_enabled("Hold it")
  })
}

test "with no signal, the question says that the page couldn't find out, and can be agreed to"
    with test_tabs {
  play(() => {
    gate = gate_before_third_hold()
    if each(true, false) {
      // An earlier question's answer may no longer be true.
      gate.click(button)
      gate.click("Cancel")
    }

    gate.set_network(:offline)
    gate.click(button)
    wait(5s)
    for _ in 0..20 {
      expect asked(gate)[1..]
        == ["The page couldn't find out whether the last riders can get to a village."]
      expect gate.is_enabled("Hold it")
      wait(1s)
    }

    gate.click("Hold it")
    gate.set_network(:ok)
    expect becomes_true(10s, () => closes("gamslift") == "16:30")
  })
}
