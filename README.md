# Last Lift Home

A ski resort's lift status page, which works out the latest time to leave each area and still get back to your own village. It's a web page and its server, written in Stet.

- **Visitors** choose where they are, where they're staying, the hardest run that they'll ski and whether to use the valley buses. They see the last departure with a countdown, its timetable and its route on a piste map, or else what they can still reach. They need no account, but one remembers their village and those choices.
- **Attendants** report their own lifts as running, stopped or closing early, and enter the wait. They can hold one open for stragglers, 10 minutes at a time and up to 30 past its usual time, as a controller can for any lift. Either is first told if the last riders would have no way to a village, or only a black run.
- **Controllers** list the areas, lifts, runs and buses, set the opening time, say who attends what, and cancel or restore today's bus departures. They see which areas are about to be cut off from each village and which lift or bus decides it. Before they close something, now or early, or cancel a departure, they're told which areas that would cut off, and for which choices of runs. Controllers give out the roles, and can demote or disable each other.

Every open page follows the others' changes, and a screen of times that can't says since when. NOTES.md has the rules.

## Limits
- The resort has one opening time, for every day. Lifts and runs have no opening times of their own.
- A bus has no stops in between, no delays and no weekday timetables.
- Editing or removing a bus neither warns nor is logged. It counts at once, so dropping today's last departure under Resort can strand people with no question asked. Cancelling it under Lifts does warn.
- The map places areas where the controller put them, so the signs of two that are close can overlap, and sooner on a phone.
- An uphill run that an earlier release saved is used in routes until a controller mends it, and nothing points it out.
- With no signal, a route stays while its screen is open, but a change of screen or a reload may lose it.
- An early closing that's waiting for its warning lives only in its tab. Signing out from another tab drops it unasked, and so may a phone that discards the tab.
- The log shows its latest 200 lines, though a week's are kept.

## Starting it
It needs Node 22.15 or later.

    ADMIN_EMAIL=you@example.com ADMIN_PASSWORD=a-long-password stet run --watch

Open http://127.0.0.1:8081, sign in with those details, and press **Load a sample resort** under **Resort**. Invite attendants under **People**; `stet run` prints the mail that it would send. The sample's lifts all close by 17:00, Swiss time, and its last bus leaves at 17:45, so in the evening everywhere is cut off. From midnight, the page says that the resort opens at 08:30.

    stet test --scripts    # runs the tests, and tries the built server
    stet prove             # proves the claims
    stet accept            # records the stored types, after they change

Start reading at src/state.stet, which has the saved data and its rules. src/today.stet turns that into each lift's and bus's status, src/search.stet and src/journeys.stet find the routes, and site/src/ has the screens.

## What's proved
About the server's answers, for any saved resort at any time, with buses on or off, and with any holds. A route "works" if it gets home by the listed travel times and the waits as they're now reported. src/way_home.stet has the exact meaning.
- **Statuses.** Every lift and run is listed, with its stop or closure, and with today's wait, early closings and hold. Every bus is listed, with its timetable and today's cancellations. Nothing is left out or made up.
- **Last departures.** Whoever leaves between the opening and the time that's given can get home, and nobody who leaves later can. There's no time only if there's no way from the opening on. This goes for a visitor's own time, their list of other areas, the time with "Use buses" switched the other way, and the cut-off board, which has every area for every village.
- **Timetables.** One leads from the visitor's area to their village with no gaps, and never starts before the opening. No route that leaves then is home sooner. There's one for leaving now exactly when that works.
- **Lifts and runs on a route.** Each is boarded before it closes today, counting its queue. None is stopped, closed or harder than was asked for.
- **Buses on a route.** A route only takes one if buses are on. Its departure is in the timetable and isn't cancelled, and the visitor is there at least 3 minutes before.
- **A stranded visitor** is offered just the villages that they can still reach, with buses on or off as they chose, and each with its last departure. An offer only uses harder runs than they asked for if it has to.
- **Warnings.** The warning before a closing names an area and a choice of runs exactly when someone who leaves there now can reach a village, but couldn't after the closing. Its first list has buses off. "Even with buses" has them on, and is there exactly when the resort has a bus. A cancellation's warning is that second list. For an early closing, putting the new time on the right lift or run is only tested.

Before the opening, offers and warnings are for someone who leaves at the opening.

**An empty warning doesn't prove that nobody is stranded.** It leaves out people who are already in a queue, at a bus stop or between areas, and those who set off later.

About reports and orders:
- A report is only accepted for a lift, from one of its attendants or a controller. A controller's early closing has to be an order.
- A stop, a wait or a closure is always accepted from someone who may send it.
- "Running", "Reopen" and entering or cancelling an early closing are refused if what they'd replace isn't what the sender saw. "Running" is also refused while the controller has the lift closed.
- An early closing can't be in the past, and has to be before the usual time, or the held one. An attendant's can't be later than the controller's.
- Nothing else is refused, as long as the lift or run exists.
- Each report or order is saved as it was sent, and changes nothing else but the log. So entering a wait can't clear a stop, or touch another lift.
- Each adds a line to the log that names that lift or run, and its sender. Only a "Running" or a "Reopen" that finds nothing to end may add none.

About holds:
- No lift is open more than 30 minutes past its usual time, or past 23:59, whatever is pressed or edited. Nothing that a hold saves counts on another day.
- A lift's attendants and the controllers can hold it, and nobody else. Their hold is accepted exactly when the lift is neither stopped nor closed, its closing time is the one that they saw and hasn't come, and the new time is within those limits. For a controller, the lift's ordered closing also has to be the one that they saw.
- An attendant's hold also can't go past a closing that a controller has ordered, and leaves that order as it was. No hold changes any order unless the lift's ordered closing is the one that its sender saw. That the page sends what the card showed at the press is only tested.
- The answer behind a hold's question is given just to that lift's attendants and the controllers. For each end that it carries people to, it has the area, when someone who boards in the last minute gets there, and whether they can reach a village without a black run, only with one, or not at all. It's empty only if that minute is before the opening. It goes by the routes as they are before the hold, and that the hold itself changes none of theirs is only tested.
- After a hold, the lift closes exactly 10 minutes later, even if it was closing early. Nothing else changes but that lift's closing times, and a new line in the log that names the lift and its sender.
- A held time stands in for the usual one: an early closing has to be before it, and with none, the lift closes then.
- Editing a lift ends a hold past its usual time exactly when the edit changes that time.

About buses:
- A controller's cancellation is accepted exactly when the departure is in the timetable and its minute hasn't passed. So is a restoring, unless the saved cancellation isn't the one that they saw.
- Each changes only that departure, for today, and adds a line to the log that names the bus and its sender. Only a "Restore" that finds nothing to end may add none.
- An edit leaves alone the cancellations of the times that it keeps.
- Departures that are accepted from the form are 1 to 60 different times, each of which arrives by 23:59. That they're the ones that were typed is only tested.

About every change to the saved data:
- An attendant can only report for their own lifts, or hold them.
- Only a controller can close or reopen anything, cancel or restore a departure, change the resort, its buses or its opening time, or say who attends a lift.
- A controller's early closing is never saved as a report, which an attendant could cancel.
- Every lift and run joins areas that exist, and every bus joins two villages.
- No change makes a run go uphill. One that an earlier release saved can still be there.
- Nobody changes another's stay.
- A new line of the log has its real sender and time. No line is edited, and only old ones are dropped. That they're kept for a full week is only tested.

About where a visitor is staying:
- Their village, and whether they've saved one, makes no difference to the replies and refusals that anyone else gets, or to what anyone else's calls save. This covers the calls that are listed in src/privacy.stet, and leaves out loading the sample, joining, signing in, passwords and People.
- The compiler also checks that only one function can open a saved stay.

### Where the proofs stop
- They end at the server's reply, and say nothing of the page, of a call that panics, or of how long a call takes.
- They take Stet's word for how its store keeps rows, and for who sent a request and what their role is.
- They take "today" and "now" from the same function as the code does. That it gives Swiss time is only tested.

## What's checked as it runs
Every change is checked for these, and isn't saved if it fails:
- A change to a lift's report or order adds a line to the log, and so does a hold, or a change to the cancellation of a departure that's still in the timetable. This also covers exports that are added later, which the proof above doesn't.
- Only a controller sets someone else's name.

## What's only tested
- Everything on the page, including the countdown, the notice before the opening, the questions before a hold, an early closing and a cancellation, "Open late", "Not updated since", that the first answer has the remembered choices, that an early closing is saved, backed out of or reported as not saved, when it mentions the other setting of the switch or offers a bus, which bus is next, the map, and which areas it calls "about to be cut off".
- The date and time in Switzerland.
- That a new stop, closure or cancellation is always told apart from the one before it. Refusing a late "Running", "Reopen" or "Restore" depends on that.
- That a closing or a cancellation, once it's saved, has the effect that its warning assumed, and that the warning lists each set of choices only once for a village.
- Which lift or bus the cut-off board names as deciding a departure, the order of each list, the wording of the log's lines and how they're shown, and which reason a refused hold gives.
- That a controller's valid opening time, areas, lifts, runs, buses and postings are accepted, that names are unique, that a lift's reports, orders and postings go with it, and that a cancellation goes with its departure.
- Which lifts an attendant sees under Gates, and that they lose one when they're taken off it.
- That a visitor's remembered stay comes back as they saved it.
- That with buses off, the choice among equally quick routes is the one that a resort with no buses would get.
- Accounts and roles, and that only controllers see the cut-off board, the log and the people.
- That only a controller can tell someone's email address, and that the exports which the proof leaves out don't give away a stay. Each secret is played in two ways, and every route is tried for a difference. Mail isn't compared.
- That nothing is lost when several people act at once, or when the server restarts.

Plans, warnings and a hold's last riders for generated resorts are also compared with a plain minute-by-minute model, which shares nothing with the claims.

## Stet's parts
The page uses the starter's look, data_table, zoomable, icons, avatar, dialog, tabs, menus, relative_time and MultiSelect. It leaves these out:
- SearchableSelect, for areas. A resort has few, and a phone's own picker is easier with gloves on.
- Toasts. Each save shows in the place where it was made, and one that fails after its form has gone is in the page's own notices.
- data_table, for the cut-off board and for people. The first is a short list for each village, and the second has a field in each attendant's row.

## Putting it online
Stet's pages are experimental, and `stet doc KNOWN.pages` lists their known bugs.

For a hosting service, run `stet release --verify --target x86_64-linux-gnu` and then `stet deploy docker`, which adds a Dockerfile and out/backup. Ship everything in out/, and give it these settings. `stet doc DEPLOY BACKUPS` has the rest.
- HOST=0.0.0.0 serves other machines, and PORT is 8080 by default. HOSTS lists the names that people call it by, separated by commas, such as lifts.example.com or a router's nas.lan or nas.fritz.box. The server refuses any other, apart from an address or a local name such as localhost.
- STET_BEHIND_PROXY=https says that a proxy in front of it handles TLS. With no proxy, as on a local network, set it to `none`. Passwords and cookies then travel unencrypted.
- DATA is the folder that it saves in, which has to be on a disk that lasts. After the first start, set DATA_THERE=1, so that it won't start empty if that disk is missing. Back it up with `out/backup --from FOLDER --to NEW_FOLDER`, and never with cp.
- ADMIN_EMAIL and ADMIN_PASSWORD add a controller. Use an address that's yours, since its mail can reset the password. If no controller can sign in, a new address adds another.
- SMTP is the mail relay's HOST:PORT, and SMTP_LOGIN is user:password@HOST if it needs a login. MAIL_FROM is the sender's address, and SITE_URL is where a mail's links lead.
