# Notes

## Open questions
- **Before the opening, what should a lift show if it closes by then?** It shows "Closed for the day", since "Opens at 08:30" would be false of a lift that's ordered to close at 08:30. The alternative is to show "Opens at 08:30" until then, like the rest.

## Rules that always hold
Routes
- No route starts before the resort opens. The opening minute itself is in time.
- A route reaches every lift before it closes, counting the reported waits. It starts every run before that closes, too.
- A route never uses a stopped lift, or a lift or a run that the controller has closed.
- A route never uses a run that's harder than the visitor asked for.
- The departure that's shown is the last one that works, and "no way home" means that there is none.
- The warning before a closing names exactly the areas and choices of runs that it would cut off, whether it's now or early.

Who may do what
- Anyone may see the lifts and plan a way home, with or without an account.
- Only a controller can change the opening time, the areas, the lifts and the runs, or say who attends a lift.
- Attendants update only their own lifts. A controller can report for any lift, but their early closing is always an order, whichever screen it's from.
- Only a controller can close or reopen a lift or a run. Nothing that an attendant reports reopens it, or puts off a closing that the controller has ordered.
- Only a controller sees the cut-off board, the log and the list of people.
- Nobody else, not even a controller, can see or change where a visitor is staying.
- Every report and order adds a line to the log, which says who really made it, except a "Running" or a "Reopen" that finds nothing to end. The log's lines are never edited, and are kept for at least a week.

The resort
- Every lift and run joins two different areas that exist.
- No change leaves a run going uphill, whether it's to the run or to an area's altitude. A run may be level.

## Other rules
- Departures, closing times and the countdown are in Swiss time, whatever the device's own zone or clock says. With no signal, the countdown goes on, and the page says that it's out of date. An open page's clock never goes back, so if the server's is put back, the page is ahead until that catches up or it's reloaded.
- The village and the runs each come from the page's address if they're there, and otherwise from the visitor's remembered stay. With neither, a route may use a run of any color.
- The resort opens at 08:30 every day, until a controller changes that under Resort. It's in whole minutes. A change counts at once, even if that shuts the resort again, and isn't logged. An area whose last departure would be before the opening has no way today.
- From midnight until the opening, the visitor's screen says when the resort opens, and advises calling 112. It has no "Leave now" and no countdown, but keeps the last departures and the timetable. Other villages are offered as if leaving at the opening.
- Until the opening, lifts and runs show "Opens at 08:30" and don't count as open, unless they're stopped or closed.
- Boarding at the closing minute is too late. A lift that closes at 16:30 has to be boarded by 16:29, after its queue.
- A wait and an early closing end at midnight. A stop lasts until someone reports the lift running.
- A lift with no wait reported today counts as having none.
- A gondola, a cable car or a funicular can be marked as carrying people both ways. It then has one wait and one closing time for both.
- An early closing has to be before the usual time, and can't be in the past. An attendant's can't be later than the controller's. If there are several closing times, the earliest counts.
- An attendant may restart a lift that a controller only reported stopped. To keep it shut, a controller closes it under Lifts.
- A closed lift can be reported stopped, but not running. If it's stopped, it stays so when it's reopened.
- "Running", "Reopen" and any change to an early closing are refused if someone has changed that since the screen showed it. "Stopped" is never refused for that.
- "Running", "Reopen" and cancelling an early closing each ask first, so that one stray tap can't do them.
- An area would be cut off from a village, for one of Lifts only, Blue, Red and Black, if someone who leaves now with that choice can get there, and couldn't after the closing. Before the opening, that counts from the opening. Within a village, the warning lists together the areas that lose the same choices.
- A controller's early closing, from Lifts or from Gates, shows that warning before anything is saved, and they can go ahead or back out. If it cuts nobody off, it's saved with no question. If the page can't get the warning, it says so and asks. A warning never forbids a closing, and attendants get none.
- Unless Black is chosen, the sentence that nothing leads home, or that the last departure has gone, says which choice it speaks of.
- Of the routes that work for a departure, the one that gets home first is shown.
- An area is "about to be cut off" from a village in the last hour before its last departure.
- An area can't be removed while a lift or a run uses it. Removing a lift removes its reports and its attendants' postings.
- No two areas have the same name, and nor do two lifts or runs. A lift can't be turned into a run or back.
- The controller finds visitors' accounts by a search.
- An attendant who is given another role loses their lifts.
- The sample resort can only be loaded while there are no areas.
