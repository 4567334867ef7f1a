# Notes

## Open questions
None.

## Rules that always hold
Routes
- No route starts before the resort opens, even by bus. The opening minute itself is in time.
- A route reaches every lift before it closes, counting the reported waits. It starts every run before that closes, too.
- A route never uses a stopped lift, or a lift or a run that the controller has closed.
- A route never uses a run that's harder than the visitor asked for.
- A route only takes a bus that's in the timetable and isn't cancelled, and reaches its village at least 3 minutes before it leaves. That goes for starting there and for changing buses too.
- With buses off, a route takes no bus, and buses make no difference to any time or route.
- The departure that's shown is the last one that works, and "no way home" means that there is none, with buses on or off, and with any holds.
- A hold never keeps a lift open more than 30 minutes past its usual time, or into another day.
- The question before a hold warns exactly when its last riders could reach no village, or only by a black run.
- The warning before a closing names exactly the areas and choices of runs that it would cut off, whether it's now or early. So does its list "Even with buses", with buses on both before and after, and so does the warning before a cancellation.

Who may do what
- Anyone may see the lifts and the buses and plan a way home, with or without an account.
- Only a controller can change the opening time, the areas, the lifts, the runs and the buses, or say who attends a lift.
- Attendants update and hold only their own lifts. A controller can report for any lift, or hold it, but their early closing is always an order, whichever screen it's from.
- Only a controller can close or reopen a lift or a run. No attendant's report or hold reopens it, or puts off a closing that the controller has ordered.
- No hold ends or moves an order that its sender hadn't seen.
- Only a controller can cancel or restore a bus's departure.
- Only a controller sees the cut-off board, the log and the list of people.
- Nobody else, not even a controller, can see or change where a visitor is staying.
- Every report, hold, order, cancellation and restoring adds a line to the log, which says who really made it, except a "Running", a "Reopen" or a "Restore" that finds nothing to end. The log's lines are never edited, and are kept for at least a week.

The page
- An early closing that someone enters is saved, or they back out, or they're told that it wasn't saved. One that needs a question is never saved without it.
- Where the address leaves a choice out, even the first answer that a visitor sees uses their remembered one.

The resort
- Every lift and run joins two different areas that exist.
- Every bus goes one way between two different villages, so a village that it uses can't be removed, or stop being a village.
- A bus takes 1 to 240 minutes, and has 1 to 60 different departure times, each of which arrives by 23:59.
- No change leaves a run going uphill, whether it's to the run or to an area's altitude. A run may be level.

## Other rules
- Departures, closing times and the countdown are in Swiss time, whatever the device's own zone or clock says. With no signal, the countdown goes on. An open page's clock never goes back, so if the server's is put back, the page is ahead until that catches up or it's reloaded.
- Way home, Lifts, Gates and Cut-offs say "Not updated since 15:00" once it's 105 seconds past the start of the minute in which their times were last sent, so always within two minutes. The line can't be dismissed, stays in sight as the screen scrolls, and goes when those times come again. It may show for a moment after Back, when a phone wakes, or as a clock is set.
- The village, the runs and "Use buses" each come from the page's address if they're there, and otherwise from the visitor's remembered stay. With neither, a route may use a run of any color, and no bus. A stay that was saved before there were buses has them off. Until the page has the answer for those choices, it shows no departure, route or map, and says that it's finding out. After that, a new choice leaves the old answer up, marked with the old runs and switch, until its own comes.
- The resort opens at 08:30 every day, until a controller changes that under Resort. It's in whole minutes. A change counts at once, even if that shuts the resort again, and isn't logged. An area whose last departure would be before the opening has no way today.
- From midnight until the opening, the visitor's screen says when the resort opens, and advises calling 112. It has no "Leave now" and no countdown, but keeps the last departures and the timetable. Other villages are offered as if leaving at the opening.
- Until the opening, lifts and runs show "Opens at 08:30" and don't count as open, unless they're stopped or closed. One that closes by the opening shows "Closed for the day". The map then crosses out only what won't open.
- Boarding at the closing minute is too late. A lift that closes at 16:30 has to be boarded by 16:29, after its queue.
- A wait and an early closing end at midnight. A stop lasts until someone reports the lift running.
- A lift with no wait reported today counts as having none.
- A gondola, a cable car or a funicular can be marked as carrying people both ways. It then has one wait and one closing time for both.
- An early closing has to be before the usual time, or the held one if there is one, and can't be in the past. An attendant's can't be later than the controller's. If there are several closing times, the earliest counts.
- An attendant may restart a lift that a controller only reported stopped. To keep it shut, a controller closes it under Lifts.
- A closed lift can be reported stopped, but not running. If it's stopped, it stays so when it's reopened.
- "Running", "Reopen", "Restore" and any change to an early closing are refused if someone has changed that since the screen showed it. "Stopped" is never refused for that.
- "Running", "Reopen", "Restore", a hold and cancelling an early closing each ask first, so that one stray tap can't do them.
- An area would be cut off from a village, for one of Lifts only, Blue, Red and Black, if someone who leaves now with that choice can get there, and couldn't after the closing. Before the opening, that counts from the opening. Within a village, the warning lists together the areas that lose the same choices.
- A controller's early closing, from Lifts or from Gates, shows that warning before anything is saved, and they can go ahead or back out. If neither list names anything, it's saved with no question. If the page can't get the warning, it says so and asks. A warning never forbids a closing, and an attendant's has none.
- Shutting the dialog or changing screen isn't backing out. The question comes wherever the controller is by then, and several take turns. If an early closing fails or is backed out of after its form has gone, a notice names it, as in "Seelift's closing at 15:05 wasn't saved", with the reason. Signing out, reloading or closing the tab asks first while one is waiting for its warning.
- A closing's warning has the list "Even with buses" whenever the resort has a bus. A cancellation always asks first, and shows just that list.
- Unless Black is chosen, the sentence that nothing leads home, or that the last departure has gone, says which choice it speaks of. With buses on, it says that it counts them.
- Of the routes that work for a departure, the one that gets home first is shown. Those that get home equally early are equally good.
- An area is "about to be cut off" from a village in the last hour before its last departure.
- An area can't be removed while a lift or a run uses it. Removing a lift removes its reports and its attendants' postings.
- No two areas have the same name, and nor do any two lifts, runs or buses. A lift can't be turned into a run or back.
- The controller finds visitors' accounts by a search.
- An attendant who is given another role loses their lifts.
- The sample resort can only be loaded while there are no areas.

Holds
- "Hold 10 more minutes", under Gates, moves the closing time that the card shows 10 minutes later, for today, even if that's an early closing. It asks first, naming the new time, and is logged as "Held until 15:55". Runs and buses can't be held.
- The last riders board in the last minute before the new time, at either end of a two-way lift, and go on as soon as they get off. The warning names the area and when they'd get there. There's none for an end that's a village, or for a lift that would still close by the opening.
- Attendants and controllers both get that warning, and it keeps up with reports while the question is open. Nobody can agree until it has come, or the page has said that it couldn't find out. It never forbids a hold.
- A hold is refused, with the reason, if it would go more than 30 minutes past the usual time or past 23:59, once the closing minute has come, while the lift is stopped or closed, or if the time has changed since the card showed it. An attendant's is also refused if it would go past a closing that the controller has ordered. A controller's is refused if the lift's ordered closing isn't the one that their card showed when they pressed, whether it's new, moved or cancelled. It isn't cut short to fit. If the page can already tell, it says why without asking first.
- A held early closing is still an early closing while it's before the usual time, or the held one, and ends once it reaches that. A controller's hold leaves it as an order, in place of the order that their card showed and of an attendant's earlier time.
- Held past its usual time, a running lift shows "Open late", from the press on. The held time then stands in for the usual one: an early closing before it shows "Closing early", and cancelling that goes back to the held time.
- A hold past the usual time ends at midnight, or when that usual time is edited under Resort, even if it's then put back. That isn't logged. Any other edit, a stop or a closure leaves it alone.

Buses
- Departure times are typed as 8:05 or 08:05, in any order, with commas, spaces or new lines between them. They're the same every day.
- With buses on, a route may mix lifts, runs and buses in any order, on every choice of runs, and wait any time for a bus. Its timetable takes the first bus that can be caught.
- With buses on, if the last departure takes a bus, the last without one is given too, unless that has gone.
- With buses off, if a bus on the same runs gives a later last departure that hasn't gone, the screen says so, with one tap to switch. For a stranded visitor that's the first offer, and only then does the "no way" text say "without a bus".
- The cut-off board names the first lift, run or bus on the route that's caught with no minute to spare, and gives a bus's time.
- Under Lifts, a bus's next departure is the first that isn't cancelled and whose minute hasn't passed, even if it's too late to catch.
- A controller can cancel one of today's departures, or restore it, until its minute has passed.
- A cancellation lasts until midnight, and survives an edit that keeps that departure time. An edit that drops the time ends it, so the departure runs if the time is put back.
