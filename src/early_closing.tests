// Entering an early closing on the page. The answers were worked out by hand, from sample.stet.
import test_server { every_time }
import test_tabs { BrowserTab, css, in_row, role }
import server/scenarios { TestClient, becomes_true, wait }
import ./cancellations { cancelling }
import ./cut_offs
import ./gates { report_early_closing }
import ./links { SavedLink }
import ./log
import ./main { play }
import ./orders { order_early_closing }
import ./people { invited }
import ./postings { attendant_of }
import ./sample { open_resort, resort_at }
import ./today { status_now, wait_until }
import ./trips { last_trip }
import ./warnings { even_with_buses, warning }

with scenarios, test_tabs

pub const question = "[role=alertdialog]"

// The tab shows the gates, or that lift's dialog.
pub fn enter_early_closing(tab: BrowserTab, name: Str, written: Str) {
  if tab.address() == "/gates" {
    tab.type(in_row(name, "Closing early today at"), written)
    tab.click(in_row(name, "Close early"))
  } else {
    tab.type("Close early today at", written)
    tab.click("Close early")
  }
}

pub fn early_closing_tab(controller: TestClient, address: Str, name: Str) -> BrowserTab {
  tab = controller.open_tab(address)
  if address == "/lifts" { tab.click("Close or reopen {name}") }
  tab
}

test "an early closing that would cut someone off asks first, from either screen" {
  play(() => {
    controller = open_resort()
    wait_until("16:10")
    tab = early_closing_tab(controller, each("/lifts", "/gates"), "Tschuggenbahn")
    enter_early_closing(tab, "Tschuggenbahn", "16:16")
    expect status_now("tschuggenbahn").ordered_close is none
    expect warning(tab, question) == ["From Tschuggen", "For Lifts only, Blue and Red: Murmelegg"]
    if each(true, false) { tab.click("Go back") } else { tab.press("escape") }
    expect status_now("tschuggenbahn").ordered_close is none
    expect controller.send(Server.log.latest()).is_empty()

    enter_early_closing(tab, "Tschuggenbahn", "16:17")
    expect tab.count(css(question)) == 0
    expect status_now("tschuggenbahn").ordered_close == 16 * 60 + 17
  })
}

// With no Bus 3, a blue skier gets from Arvenried to Tschuggen by Bus 1 and then the Luzibahn.
test "an early closing asks first if only the list with buses names anything" {
  play(() => {
    controller = open_resort()
    for departs in ["12:25", "16:25", "17:36"] { controller.send(cancelling("bus_3", departs)) }
    wait_until("11:30")
    tab = early_closing_tab(controller, each("/lifts", "/gates"), "Luzibahn")
    enter_early_closing(tab, "Luzibahn", "12:18")
    expect warning(tab, question).is_empty()
    expect tab.has_text(css(question), "would only cut off people who also need a bus.")
    expect even_with_buses(tab, question)
      == ["From Tschuggen", "For Blue: Arvenalp, Arvenried, Gamshorn"]
    tab.click("Go back")
    expect status_now("luzibahn").ordered_close is none

    enter_early_closing(tab, "Luzibahn", "12:19")
    expect status_now("luzibahn").ordered_close == 12 * 60 + 19
  })
}

test "a time that won't do is refused at its field, with no warning first" {
  play(() => {
    tab = early_closing_tab(open_resort(), each("/lifts", "/gates"), "Seelift")
    enter_early_closing(tab, "Seelift", "09:59")
    expect tab.texts(css(".field-error")) == ["09:59 has already passed."]
    expect tab.count(css(question)) == 0
  })
}

test "an open warning keeps up with the time and with reports" {
  play(() => {
    controller = open_resort()
    wait_until("16:10")
    tab = early_closing_tab(controller, "/gates", "Tschuggenbahn")
    enter_early_closing(tab, "Tschuggenbahn", "16:16")
    controller.send(Server.gates.report_wait("tschuggenbahn", 6))
    both: List<Text> = ["From Tschuggen", "For Lifts only, Blue and Red: Murmelegg, Sunnegg"]
    expect becomes_true(5s, () => warning(tab, question).ends_with(both))

    wait_until("16:15")
    wait(3s)
    expect warning(tab, question).last() == "For Lifts only, Blue and Red: Sunnegg"
    wait(2m)
    expect tab.has_text(css(question), "16:16 has already passed.")
  })
}

test "going ahead doesn't put off a closing that was ordered while the warning was open" {
  play(() => {
    controller = open_resort()
    wait_until("16:10")
    tab = early_closing_tab(controller, each("/lifts", "/gates"), "Tschuggenbahn")
    enter_early_closing(tab, "Tschuggenbahn", "16:16")
    controller.send(order_early_closing("tschuggenbahn", "16:12"))
    wait(each(0s, 3s))
    tab.click("Close it at 16:16")
    expect status_now("tschuggenbahn").ordered_close == 16 * 60 + 12
  })
}

test "a controller who can't get the warning is told so, and can still close early" {
  play(() => {
    tab = early_closing_tab(open_resort(), "/gates", "Seelift")
    tab.set_network(:offline)
    enter_early_closing(tab, "Seelift", "10:30")
    expect becomes_true(40s, () => tab.count(css(question), showing: "couldn't find out") == 1)
    tab.set_network(:ok)
    tab.click("Close it at 10:30")
    expect becomes_true(10s, () => status_now("seelift").ordered_close == 10 * 60 + 30)
  })
}

test "an attendant who closes early gets no warning, and can't ask for one" {
  play(() => {
    (_, ann) = (open_resort(), attendant_of("ann", ["seelift"]))
    asking = Server.cut_offs.if_closed_early("seelift", clock.at("10:01"))
    expect ann.send(asking) fails e and e.kind is :forbidden
    enter_early_closing(ann.open_tab("/gates"), "Seelift", "10:01")
    expect status_now("seelift").reported_close == 10 * 60 + 1
  })
}

test "a question stays if its lift is removed, and agreeing says that nothing was saved" {
  play(() => {
    (controller, (colleague, _)) = (open_resort(), invited("cy", :controller))
    wait_until("15:00")
    tab = early_closing_tab(controller, "/lifts", "Seelift")
    enter_early_closing(tab, "Seelift", "15:05")
    seelift = SavedLink { id: "seelift", link: status_now("seelift").link }
    colleague.send(Server.links.remove(Seen.of(seelift)))
    wait(5s)
    expect tab.texts(css("dialog h2")) == ["Close Seelift at 15:05?"]

    tab.click("Close it at 15:05")
    notice = "Seelift's closing at 15:05 wasn't saved. That lift or run has been removed."
    expect tab.has_text(css("body"), notice) and tab.count(css("dialog")) == 0
  })
}

// ## Cancelling one

test "a controller's gate cancels the order and the attendant's closing one at a time" {
  play(() => {
    (controller, ann) = resort_at("15:30")
    controller.send(order_early_closing("seelift", "15:40"))
    ann.send(report_early_closing("seelift", "15:35"))
    tab = controller.open_tab("/gates")
    expect tab.texts(css(".gate button", showing: "Cancel"))
      == ["Cancel the closing at 15:35", "Cancel the order to close at 15:40"]

    tab.click("Cancel the order to close at 15:40")
    expect tab.is_visible("Keep Seelift open after 15:40?")
    tab.click("Keep it open")
    expect status_now("seelift").closes() == 15 * 60 + 35
    expect status_now("seelift").ordered_close is none

    tab.click("Cancel the closing at 15:35")
    expect tab.is_visible("Keep Seelift open after 15:35?")
    tab.click("Keep it open")
    expect status_now("seelift").closes() == 15 * 60 + 45
  })
}

test "a closing that's moved while the question about cancelling it is open isn't cancelled" {
  play(() => {
    (controller, ann) = resort_at("15:00")
    (address, is_order, label) = each(
      ("/gates", false, "Cancel the closing at 15:40"),
      ("/gates", true, "Cancel the order to close at 15:40"),
      ("/lifts", true, "Cancel the closing at 15:40"),
    )
    close_seelift(controller, ann, is_order, "15:40")
    tab = early_closing_tab(controller, address, "Seelift")
    tab.click(label)
    close_seelift(controller, ann, is_order, "15:20")
    wait(each(0s, 5s))  // After that long, the screen behind the question has the new time.
    tab.click("Keep it open")
    expect status_now("seelift").closes() == 15 * 60 + 20

    // Once they've seen that, their next press counts.
    tab.click(label.replace("15:40", "15:20"))
    tab.click("Keep it open")
    expect status_now("seelift").closes() == 15 * 60 + 45 and tab.count(css("dialog")) == 0
  })
}

fn close_seelift(controller: TestClient, ann: TestClient, is_order: Bool, written: Str) {
  if is_order {
    controller.send(order_early_closing("seelift", written))
  } else {
    ann.send(report_early_closing("seelift", written))
  }
}

// ## When they don't wait for the reply

type Exit = done | escape | other_screen

fn Exit.address(self) -> Str {
  if self is :other_screen { "/gates" } else { "/lifts" }
}

fn Exit.leave(self, tab: BrowserTab) {
  match self {
    :done => tab.click("Done")
    :escape => tab.press("escape")
    :other_screen => tab.click(role(:link, "Cut-offs"))
  }
}

test "a controller who moves on before the warning comes is still asked" {
  play(() => {
    (controller, exit) = (open_resort(), each(Exit.all))
    wait_until("15:00")
    tab = early_closing_tab(controller, exit.address(), "Seelift")
    tab.set_network(:late_reply(1.5s), only: "if_closed_early")
    enter_early_closing(tab, "Seelift", "15:05")
    exit.leave(tab)
    expect becomes_true(5s, () => tab.is_visible("Close Seelift at 15:05?"))
    expect warning(tab, question).has("From Arvenried") and last_trip() == "15:44 to 16:11"

    (answer, last) = each(("Close it at 15:05", "15:04 to 15:31"), ("Go back", "15:44 to 16:11"))
    tab.click(answer)
    expect last_trip() == last and tab.count(css("dialog")) == 0
  })
}

test "a closing that needs no question is saved after they've moved on" {
  play(() => {
    (controller, exit) = (open_resort(), each(Exit.all))
    wait_until("15:00")
    tab = early_closing_tab(controller, exit.address(), "Seelift")
    tab.set_network(:late_reply(1.5s), only: "if_closed_early")
    enter_early_closing(tab, "Seelift", "15:40")
    exit.leave(tab)
    wait(5s)
    expect last_trip() == "15:39 to 16:06" and tab.count(css(question)) == 0
  })
}

test "with no signal at first, they're asked after they've moved on" {
  play(() => {
    (controller, exit) = (open_resort(), each(Exit.all))
    wait_until("15:00")
    tab = early_closing_tab(controller, exit.address(), "Seelift")
    tab.set_network(:offline)
    enter_early_closing(tab, "Seelift", "15:40")
    exit.leave(tab)
    wait(5s)
    tab.set_network(:ok)
    wait(10s)
    expect status_now("seelift").ordered_close is none
    tab.click("Close it at 15:40")
    expect last_trip() == "15:39 to 16:06"
  })
}

// ## Whatever happens

type Signal = good | slow | gone_briefly | gone_for_long | drops_saves
type Move = stays | leaves(Exit) | goes_back

table Entry | time: Str {
  passed    | "14:55"
  cuts_off  | "15:05"
  harmless  | "15:40"
}

fn is_told(tab: BrowserTab, written: Str, signal: Signal) -> Bool {
  // A page whose saves alone are lost can't find out what became of them.
  closing = "Seelift's closing at {written}"
  is_in_doubt =
    signal is :drops_saves and tab.has_text(css("body"), "{closing} may not have been saved.")

  // A form that's still there has the lift, the time and the reason side by side.
  tab.count(css("form [role=alert], form .field-error")) > 0
    or tab.has_text(css("body"), "{closing} wasn't saved.")
    or is_in_doubt
}

test "an early closing is saved, or its sender backs out, or is told that it wasn't saved" (
  is_controller: Bool,
  entry: Entry,
  signal: Signal,
  move: Move,
  is_overtaken: Bool,
  agrees: Bool,
) {
  set_time_limit(5m)
  play(() => {
    (controller, ann) = resort_at("15:00")
    tab = (if is_controller { controller } else { ann }).open_tab("/account")
    has_dialog = is_controller and move is :leaves(:done | :escape)
    tab.click(role(:link, if has_dialog { "Lifts" } else { "Gates" }))
    if has_dialog { tab.click("Close or reopen Seelift") }

    match signal {
      :good => {}
      :slow => tab.set_network(:late_request(1.5s), only: "seelift")
      :gone_briefly | :gone_for_long => tab.set_network(:offline)
      :drops_saves => tab.set_network(:lost_request(every_time), only: "_early", optional: true)
    }

    enter_early_closing(tab, "Seelift", entry.time)
    if is_overtaken {
      _ = controller.post_call(order_early_closing("seelift", "15:02"))
    }

    // They only move on if the reply hasn't come.
    if tab.count(css(question)) == 0 and not is_told(tab, entry.time, signal) {
      match move {
        :stays => {}
        :leaves(exit) if tab.count(css("dialog")) > 0 => exit.leave(tab)
        :leaves(_) => tab.click(role(:link, "Lifts"))
        :goes_back => tab.back()
      }
    }

    wait(5s)
    if signal is :gone_briefly { tab.set_network(:ok) }
    wait(35s)
    is_asked = tab.count(css(question)) > 0
    if is_asked {
      tab.click(if agrees { "Close it at {entry.time}" } else { "Go back" })
    }

    wait(35s)
    tab.set_network(:ok)
    wait(15s)

    is_saved = controller.send(Server.log.latest()).any(line => line.what.ends_with(entry.time))
    expect is_saved != ((is_asked and not agrees) or is_told(tab, entry.time, signal))
    if is_saved and is_controller and entry is :cuts_off { expect is_asked and agrees }
  })
}

test "each of two closings that are waiting for their warnings gets its own question" {
  play(() => {
    controller = open_resort()
    wait_until("15:00")
    tab = controller.open_tab("/lifts")
    tab.set_network(:offline)
    for name in ["Seelift", "Gamslift"] {
      tab.click("Close or reopen {name}")
      enter_early_closing(tab, name, "15:05")
      tab.click("Done")
      wait(1s)
    }

    wait(5s)
    tab.set_network(:ok)
    for (name, answer) in [("Seelift", "Go back"), ("Gamslift", "Close it at 15:05")] {
      expect tab.texts(css("{question} h2")) == ["Close {name} at 15:05?"]
      tab.click(answer)
      wait(5s)
    }

    expect status_now("seelift").ordered_close is none
    expect status_now("gamslift").ordered_close == 15 * 60 + 5
  })
}

// This leaves the Seelift's closing waiting for its warning, with its dialog shut.
fn tab_awaiting_warning(written: Str) -> BrowserTab {
  tab = early_closing_tab(open_resort(), "/lifts", "Seelift")
  tab.set_network(:late_reply(1.5s), only: "if_closed_early")
  enter_early_closing(tab, "Seelift", written)
  tab.click("Done")
  tab
}

test "a closing that's waiting for its warning isn't lost unasked by a sign-out or a reload" {
  play(() => {
    tab = tab_awaiting_warning("10:05")
    if each(true, false) {
      tab.reload()
      expect tab.browser_messages() == ["Leave site?"]
      return
    }

    tab.click(role(:link, "Controller"))
    tab.click("Sign out")
    expect tab.is_visible("Seelift's closing at 10:05 hasn't been saved.")
    tab.click("Cancel")
    wait(2s)
    tab.click("Close it at 10:05")
    expect status_now("seelift").ordered_close == 10 * 60 + 5
    tab.click("Sign out")
    expect becomes_true(5s, () => tab.is_visible("Sign in"))
  })
}

test "a late question that's answered by a key meant for something else leaves a notice" {
  play(() => {
    tab = tab_awaiting_warning("10:05")
    tab.click("Close or reopen Gamslift")
    tab.type("Close early today at", "15:40")
    wait(2s)
    tab.press(each("enter", "escape"))
    expect tab.count(css(question)) == 0 and status_now("seelift").ordered_close is none
    tab.click("Close early")
    expect tab.has_text(css("body"), "Seelift's closing at 10:05 wasn't saved.")
  })
}

test "a late save doesn't shut the dialog that they've opened since" {
  play(() => {
    tab = tab_awaiting_warning("15:40")
    tab.click("Close or reopen Gamslift")
    wait(5s)
    expect last_trip() == "15:39 to 16:06" and tab.texts(css("dialog h2")) == ["Gamslift"]
  })
}
