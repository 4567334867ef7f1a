# Notes

## Open questions
None.

## Rules that always hold
Routes
- No route starts before the resort opens, even by bus. The opening minute itself is in time.
- A route boards every lift before it closes, counting the reported waits, and starts every run before that closes. The closing minute itself is too late.
- A route never uses a stopped lift, anything that the controller has closed, or a run that's harder than the visitor asked for.
- A route only takes a bus that's in the timetable and isn't cancelled, and reaches its village at least 3 minutes before it leaves. That goes for starting there and for changing buses too. With buses off, they make no difference to any time or route.
- The departure that's shown is the last one that works, and "no way home" means that there is none.
- Where the address leaves a choice out, even the first answer that a visitor sees uses their remembered one.

Closings and holds
- The warning before a closing, now or early, names exactly the areas and choices of runs that it would cut off. So does its list "Even with buses", with buses on both before and after, and so does the warning before a cancellation.
- The question before a hold warns exactly when its last riders could reach no village, or only by a black run.
- An early closing that someone enters is saved, or they back out, or they're told that it wasn't saved. The exception is one that's still waiting for its warning when they sign out from another tab, or when a phone discards the tab, which is dropped unasked. One that needs a question is never saved without it.
- A hold never keeps a lift open more than 30 minutes past its usual time, or into another day, and never ends or moves an order that its sender hadn't seen.

Who may do what
- Anyone may see the lifts and the buses and plan a way home, with or without an account.
- Attendants update and hold only their own lifts. No report or hold of theirs reopens what the controller has closed, or puts off a closing that the controller has ordered.
- A controller can report for any lift, or hold it, but their early closing is always an order, whichever screen it's from.
- Only a controller can close or reopen a lift or a run, cancel or restore a departure, say who attends a lift, or change the opening time, the areas, the lifts, the runs and the buses.
- Only a controller sees the cut-off board, the log and the list of people.
- Nobody else, not even a controller, can see or change where a visitor is staying.
- Every report, hold, order, cancellation and restoring adds a line to the log, which says who really made it, except a "Running", a "Reopen" or a "Restore" that finds nothing to end. The log's lines are never edited, and are kept for at least a week.

The resort
- Every lift and run joins two different areas that exist, so an area that one uses can't be removed.
- Every bus goes one way between two different villages, so a village that it uses can't be removed, or stop being a village.
- A bus takes 1 to 240 minutes, and has 1 to 60 different departure times, each of which arrives by 23:59.
- No change leaves a run going uphill, whether it's to the run or to an area's altitude. A run may be level.

## Other rules
These are the ones that neither SPEC.md nor README.md gives.

Time
- Every time is Swiss time, whatever the device's own zone or clock says, and the countdown goes on with no signal. An open page's clock never goes back, so if the server's is put back, the page is ahead until that catches up or it's reloaded.
- Way home, Lifts, Gates and Cut-offs say "Not updated since 15:00" once it's 105 seconds past the start of the minute in which their times were last sent. The line can't be dismissed, stays in sight as the screen scrolls, and goes when those times come again. It may show for a moment after Back, when a phone wakes, or as a clock is set.
- The resort opens at 08:30 until a controller changes that, in whole minutes. A change counts at once, even if that shuts the resort again, and isn't logged.
- From midnight until the opening, Way home says when the resort opens, and advises calling 112. It has no "Leave now" and no countdown, but keeps the last departures and the timetable. Lifts and runs show "Opens at 08:30" and don't count as open, unless they're stopped or closed, or close by the opening, which shows as "Closed for the day". The map crosses out only what won't open.
- A wait, an early closing, a hold and a cancellation all end at midnight. A stop lasts until someone reports the lift running. A lift with no wait reported today counts as having none.

Way home and Cut-offs
- The village, the runs and "Use buses" each come from the page's address if they're there, and otherwise from the visitor's remembered stay. With neither, a route may use a run of any color, and no bus. Until the page has the answer for those choices, it shows no departure, route or map, and says that it's finding out. After that, a new choice leaves the old answer up, marked with the old runs and switch, until its own comes.
- With buses on, a route may mix lifts, runs and buses in any order, on every choice of runs, and wait any time for a bus. Its timetable takes the first bus that can be caught.
- If the last departure takes a bus, the last without one is given too. With buses off, a later one that a bus on the same runs would give is offered, with one tap to switch, and for a stranded visitor it's the first offer. Neither is given once it has gone.
- The sentence that nothing leads home, or that the last departure has gone, names the choice of runs, unless that's Black. With buses on, it says that it counts them, and it only says "without a bus" while a bus is offered.
- An area is "about to be cut off" from a village in the last hour before its last departure. The board names the first lift, run or bus on the route that's caught with no minute to spare, and gives its time.

Stops, closings and holds
- An attendant may restart a lift that a controller only reported stopped, so to keep it shut, a controller closes it under Lifts. A closed lift can be reported stopped, and then stays so when it's reopened.
- "Running", "Reopen", "Restore", a hold, cancelling a departure and cancelling an early closing each ask first, so that one stray tap can't do them.
- If a lift has several closing times, the earliest counts. "Hold 10 more minutes" moves that one, even if it's an early closing, and is logged as "Held until 15:55". A hold that won't fit is refused with the reason, and isn't cut short. If the page can already tell, it says why without asking first.
- A held early closing stays an early closing until it reaches the usual time, or the held one, and then ends. A controller's hold leaves it as an order, in place of the order that their card showed and of an attendant's earlier time.
- Held past its usual time, a running lift shows "Open late" from the press on, and "Closing early" if it then gets an early closing. A stop or a closure leaves the hold alone, and putting back an edited usual time doesn't bring it back.

Warnings
- A warning never forbids anything. It keeps up with the time and with reports while it's open, and if the page can't get it, it says so. Nobody can agree to a hold or a cancellation until one or the other has happened.
- Within a village, a warning lists together the areas that lose the same choices of runs. A hold's warning says nothing of an end that's a village.
- A controller's early closing, from Lifts or from Gates, is only saved once they've seen its warning and gone ahead, unless neither of its lists names anything. An attendant's has no warning.
- Shutting the dialog or changing screen isn't backing out of an early closing. The question comes wherever the controller is by then, and several take turns. If the closing fails or is backed out of after its form has gone, a notice says "Seelift's closing at 15:05 wasn't saved", with the reason. Signing out, reloading or closing the tab asks first while one is waiting for its warning.

Buses
- Departure times are typed as 8:05 or 08:05, in any order, with commas, spaces or new lines between them.
- Under Lifts, a bus's next departure is the first that isn't cancelled and whose minute hasn't passed, even if it's too late to catch.
- An edit that drops a cancelled departure's time ends the cancellation, so the departure runs if the time is put back.

Resort and People
- A gondola, a cable car or a funicular can be marked as carrying people both ways, and then has one wait for both.
- No two areas have the same name, and nor do any two lifts, runs or buses. A lift can't be turned into a run or back.
- An attendant who is given another role loses their lifts.
- The controller finds visitors' accounts by a search.
- The sample resort can only be loaded while there are no areas.
