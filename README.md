# River Fieldwork Travel Plan

A form for research trips by boat on Amazon rivers. It checks the fuel, the daylight and the way back, and then tells the home office when to treat the team as overdue and where to begin looking. It runs in the browser, with no server.

1. **Form.** Enter the river legs and fuel stops, the days, the boat and its load, and the team. Each problem comes with a remedy. The first visit shows an invented trip with two faults to mend.
2. **Trip plan.** Print it and take it along.
3. **Home office.** File a plan that passes, print its search sheet, and log each call, at any hour, with where it came from, and when if that was earlier. Given the liters aboard, the page says whether to carry on or turn back. It raises the alarm when a check-in is overdue, or the team calls for help. The alarm stays at the top of every screen, clear of the field that has the focus, and the tab's title begins "Help needed", or else "Overdue". If the trip changes on the way, copy the filed plan to the form, change it, file it again and choose Amend.

Everything is saved in this browser only, and outlasts a crash. A field is saved once you leave it, and a place or a call once you submit it. To give a plan to an office on another computer, choose Download, and have it opened and filed there. The alarm only shows while the page is open, so the office should keep the printed sheet too.

It's written in Stet, whose pages are experimental. It has only been tried in Chromium, and never on a river: its answers are as good as the speeds, currents and burn rate that you give it.

    stet run --watch                  # serves it at http://127.0.0.1:8080
    stet prove --thorough
    stet test --thorough --scripts

The rules are in site/src/rules, the state in desk.stet and office.stet, and the screens in site/src/views.

## Limits

- **Darkness fails a plan,** so a trip that travels by night can't be filed.
- **There's one check-in a day,** including one from the base on the last. It can be at any time from sunrise, so after a morning check-in the next may be well over a day away, with no call expected that evening.
- **One team is watched at a time.** A second team's plan replaces the first's.
- **A browser may slow a hidden tab, or put it to sleep.** Its title can then be a minute late, or not change until it's woken.
- **A camp with no position borrows its daylight** from a place nearer the base. For each 110 km that it lies east of there, the sun really sets 4 minutes sooner.
- **Turning back ignores daylight, and counts on confirmed fuel being there early.** The form and the trip plan say so. Only the first turning point is shown.
- **The page can't know whether the team is ahead of its plan or behind it.** The advice takes it to be on the day of its call, or of the next unanswered check-in if that's later. For a team that's on another day, the load, the fuel stops and the camp can all be wrong, so its plan needs amending.
- **The advice can't know whether a stop's fuel has been taken already.** It names the fuel that each way counts on, so ask the team. It goes by fuel alone, and isn't brought up to date as time passes.
- **The map bends its rivers to fit the screen,** so it grows taller with more places. It only shrinks on a phone that's under 360 pixels wide or where several branches bend at once, and on paper if it's taller than a page.

## The rules, and how each is checked

The proofs cover the rules' functions, whenever those give an answer. These parts, which many of the rules depend on, are only tested:

- **The page itself:** reading its fields and the clock, saving, and all that it shows. The tests read its figures, tables and drawings back.
- **Dates and times:** turning one on the plan's clock into a minute of the trip.
- **Names:** what counts as a name, which names count as the same, and looking up a place's name.
- **The containers' capacity,** which also sets their weight.
- **Sunrise and sunset,** and the position and date that they're worked out for. They agree with another formula to two minutes on five sample days.

| Rule | Proved | Also only tested |
|-|-|-|
| **A plan passes only if the reserve is whole on every leg, without unconfirmed fuel.** | That rule. No leg is left out, and the boat makes headway on each. Each has the time and fuel for its length, load and current. Confirmed fuel is counted once, and finding more can't break the reserve. | |
| **Fuel aboard never exceeds the containers' capacity.** | That rule, whether or not the unconfirmed stops have fuel. A plan that starts with too much doesn't pass, and a boat that has run dry gets no more. | The caution about fuel that won't fit. |
| **Every night away has exactly one location, and a named person expecting contact.** | Each day ends at one place, where the next begins. In a plan that passes, each day has a named contact, the last ends at the base, and no two places share a name. Removing a place or splitting a leg changes no day's destination. | |
| **A plan only passes if someone who isn't aboard expects every check-in.** | No day's contact has the same name as anyone aboard. Someone who's entered under two spellings, such as João and Joao, isn't noticed. | |
| **The reserve is at least an hour's burn, and everyone aboard has a weight.** | A plan passes only if both hold. | |
| **The boat travels in daylight, isn't overloaded, and arrives before it calls.** | That rule, for a plan that passes. A day's legs follow one another from its planned start, with time for each fuel stop. A working day's engine time, counted from sunrise, ends by sunset and by the check-in. | |
| **A plan passes only if every check-in is at or after that day's sunrise.** | That rule, for the sunrise at that day's camp. | That no call can then answer the next day's check-in. |
| **A sound plan passes.** | A plan that keeps the rules above passes if it leaves the base, and names everyone aboard and a way to call in. | Which problems are reported for one that fails, and their remedies. |
| **The return is tested at each unconfirmed stop.** | The team is told that it can go home, or carry on, just when that keeps the reserve on confirmed fuel. The liters quoted for the way home are the least that would do. | Picking out the stops to show. |
| **The team can turn back anywhere up to the turning point.** | It gets home with its reserve from every camp and every whole kilometer up to there, and not from the next, unless it sets out with less than the reserve. With no turning point, it gets home from all of them. | Making no promise for a trip that doesn't end at the base. |
| **The team is overdue when an unanswered check-in has run out of time.** | That rule, until the team is home. It's home just when the log has a homecoming: its last check-in from the base, or a call that it's home for good. | |
| **No homecoming can be logged as coming before a call from the river.** | No call that brings the team home is logged with an entered time in an earlier minute than a logged call from anywhere but the base. | Which call the refusal names. Loading a watch that was saved with such a homecoming, whose team still counts as home. |
| **A call is logged as it was reported, at any hour.** | It's logged, unchanged, just when the team is away and it keeps the rules in the next two sections on its point or note, its liters, its time and being home for good. A check-in must be unanswered, and the latest that was past or due within two hours when the call came. A point along a leg is accepted just when it's on that leg. | Turning a leg and its kilometers into that point. |
| **No call is dated later than it was logged.** | That rule, for a call whose time was entered. A saved call is checked for it as it loads. | Dating a call whose time was left blank. |
| **Logging a call late never answers a check-in that it couldn't have answered when it came.** | A call answers no check-in that, under the plan on file, was due over two hours after it came. The exception is "home for good", which answers them all. | Asking again when the time is changed. |
| **The log is in order of when calls came.** | Every call is in it once. Unless the device's clock was set back, calls go by their minute and then by when they were logged, and the search and the advice use the latest. A log with no entered times keeps its order. Take back removes just the call that was logged last. | Which call is marked on the map, and which call for help is named. The order of entered times once the clock has been set back. |
| **A call that's neither the check-in nor a homecoming never delays or ends an alarm.** | That rule, for the overdue alarm and for a call for help. | |
| **A call for help keeps the alarm up until it's ended.** | The alarm is up just when a call for help hasn't been stood down, and no later call has brought the team home. Amending the plan, or taking back another call, doesn't end it. Standing down needs a yes, is logged, and answers no check-in. | Keeping the search up if a homecoming is dated before the call for help. |
| **The team is told to carry on, or turn back, only if that keeps the reserve without unconfirmed fuel.** | That rule, with the load and the fuel stops that the plan has for "that day" (see Calls from the river). The advice leaves out no samples, and counts on no fuel, that were to be collected before that day. On those figures, the team is told to carry on whenever it can, or else to turn back whenever it can, and the liters quoted are the least that would do. No leg is left out, and no stop gives more than was confirmed, or any fuel before the boat has left the call's point. There's advice just when the team is away, the latest call has liters and a point that's still on the plan, and the boat makes headway on every planned leg. | The time of arrival and its warnings. |
| **The alarm is in sight on every screen, and in the tab's title.** | Nothing. | In Chromium, at widths from 320 to 1,280 pixels: scrolled, behind a dialog, going back with Shift+Tab, and going up over a field. The title in a hidden tab, and that paper doesn't change. |
| **A call's point outlasts an amendment just if it's still on the river.** | It's kept just when its places are still there, by name, and its leg still joins them and has the same length. | |
| **A search covers the planned route.** | It has every leg of travel from the last planned camp that the team checked in from, or else the base, up to today. It names each unconfirmed stop at which those days hoped for fuel, and has the latest call unless that was a check-in from the planned place. The drift is no less than the plan's fastest current would give since that call, or else since the boat was to set off. So it leaves out any drift before that call, even if the call gave no point. | Putting that call's place first, the order of the legs, and the work sites. That the drift is no longer than it need be. |
| **Only a plan that passes can be filed.** | That rule. Logging a call or taking one back doesn't change the filed plan. | |
| **Amending a plan never loses a call, and never changes which check-ins have been answered.** | That rule, and each call keeps all that was logged about it. A plan can be amended just when the team isn't home, the first day and the clock are unchanged, the nights up to the last check-in from a planned place have the same names, and a check-in is left unanswered. | The reasons that are given when it can't be. |
| **A plan that was filed stays watched, whatever rules are added later.** | Any plan that has a day can be on file, and what's proved of the alarm and the search holds whether or not it passes. | Loading it: for generated trips that fail, and for a watch that was saved before the newest rules. |
| **The office's record is only erased with a yes.** | Only that the step that erases it does nothing if the record has changed since the question. | Asking first, and that filing, amending, standing down, ending the watch and taking back a call all use that step. |
| **An entry goes to the row that it was typed in, or is dropped with a message.** | Nothing. | Each typed name and figure of each list, while another tab removes, adds, moves or replaces rows. A save that lands just before this tab hears of it was tried by hand. |

Generated trips are also compared with a separate, slow model, for their legs, times and faults (model.tests), for the cautions about fuel (advice.tests), for the turning point, by turning the boat at every kilometer (turning_model.tests), and for the advice, by sailing each way with every amount of fuel (counsel_model.tests). Generated calls that are logged late, taken back and stood down are compared with a model for their order, the check-ins and the alarm (watch.tests).

The map is only tested. For generated rivers, no name meets a place, another name or the water, and in Chromium fifteen places can be read in full on a phone, a tablet, a desktop and paper. Container counts up to 999, and sizes and weights of four digits, are tested to show in full at 320, 390 and 1,280 pixels.

Outlasting a crash was tried by hand, by killing Chromium. The tests only see that the right kind of storage is used.

A filed plan loads whatever today's rules make of it, since its team may be on the river. If it no longer passes, its sheet is stamped as not passing, and it keeps its log, alarm and search. A saved watch is only refused if it's damaged, as when it has no days or its check-ins are out of order.

## Calls from the river

- **A call has a point or a note.** A point is a place, or whole kilometers along a leg, from either end. 0 km, or the whole leg, is logged as the place at that end. The liters are those that the team will leave there with, and can't be more than the containers hold.
- **Only a check-in or a homecoming answers anything.** A check-in from any point but the planned place is from "somewhere else". A call from the base that's home for good brings the team home, even days early.
- **A search begins at the latest call's point, or its note,** and then follows the planned route. Drift counts from that call, unless it was a check-in from the planned place.
- **The map marks the latest point that a call gave.** If a later call had only a note, the mark says "Earlier call".
- **A call for help keeps the alarm up** until it's stood down, a later call brings the team home, or that call or the watch is erased. Replacing the plan erases the watch. Standing down ends every call for help so far. A call that brings the team home and asks for help raises the alarm too, with no route to search.
- **The advice needs a point and liters in the latest call.** "That day" is the later of the next unanswered check-in's day and the day on which the call came, but never past the trip's last. Its travel, and the way home, have the load at its end, and a part of a leg is rounded as a leg.
  - Going on is straight to that day's camp, all of that day's engine time, and then the later days as planned. A stop gives its confirmed fuel on the day planned, if the team passes it then.
  - Going home is straight to the base, and a stop gives whatever going on would be offered there.
  - Neither adds more than fits, or any fuel before the boat has left the call's point. Engine time at a camp doesn't count as leaving it. The fuel is named as the stop offers it, even if only some would fit.
  - It's Carry on if going on keeps the reserve, else Turn back if going home does, else No safe way home. Less than the reserve does for neither, even at the base.
  - If the call came on that day, it gives the time of arrival at that camp, and warns if that's after sunset or the check-in. The usual time is allowed at each stop on the way at which that day hopes for fuel, confirmed or not.
- **After an amendment, a call keeps its words,** and the advice follows the new plan. If its place is gone, by name, or its leg's ends or length have changed, it has no mark and no advice.
- **Copying the filed plan to the form** doesn't ask first. Undo reverses it.

## When a call came

- **The office can enter the date and time at which a call came,** to the minute, on the plan's clock. It needs both, since guessing the date could answer the wrong check-in. Left blank, it's the moment of logging. An entered time is refused if it's still to come, or before the trip's first day.
- **No call is dated later than it was logged.** The log gives both times if it was logged in a later minute.
- **Logging a call late never answers a check-in that it couldn't have answered when it came.** It can be the one that a call at that time could have been, under the plan on file, if that's still unanswered. If changing the time changes which one that is, the form asks again.
- **Drift and the time of arrival count from when it came.**
- **The log is in order of when calls came,** and of two in one minute, the one logged later is the later. "Latest" and "later" always mean in that order, for the search, the mark, the advice and a call for help.
- **A call whose time was left blank comes after all that were logged before it,** even if the device's clock has been set back. So a watch that was saved before times could be entered keeps its order.
- **Take back removes the call that was logged last,** and its button is on that call's line.
- **No homecoming can be logged as coming before a call from the river.** "Home for good", or the last check-in from the base, is refused if its entered time is in an earlier minute than a logged call from anywhere but the base. The form names the one whose time is the latest, to the second. Of two calls in one minute, that may not be the one that the log has as the later. A call with only a note isn't from the base, and nor is one from a base that an amendment has since renamed.
- **A homecoming doesn't end a call for help that came after it,** which can only be one from the base, or one in a watch that was saved before that rule. The team counts as home, but the alarm and the search stay as they were until it's stood down. Any other call that came after a homecoming leaves the team home.
- **A call for help that's logged late raises the alarm,** even if another was stood down since it came.
- **Once the team is home, no call can be logged,** whenever it came. Take back the homecoming first.

## Where the brief was silent

- **These fail a plan too:** leaving before sunrise, an overload, a current as fast as the boat, a check-in that's due before the team arrives, an unnamed person aboard, or no way to call in. Arriving within 30 minutes of sunset is only a caution.
- **A check-in before sunrise at that day's camp fails a plan,** since 00:00 is the start of its day. For midnight, enter 23:59. The minute of sunrise passes.
- **A day's contact can't be aboard.** People's names are compared as places' are, so two namesakes have to be told apart. A contact whom no day uses doesn't matter.
- **A working day's engine time has to fit its day.** It has no hour, so it's counted from sunrise at that camp, and must end by sunset and by that day's check-in. Ending on the minute passes.
- **The reserve is at least one hour's burn,** rounded up to whole liters.
- **Nobody aboard weighs 0 kg,** though cargo may.
- A saved form or a file that breaks any of those rules opens, but doesn't pass.
- **A check-in can come from two hours before it's due,** and answers any that were missed before it. One from anywhere but the planned place answers a night's check-in, and the next search begins there. But only one from the base answers the last, so a team that rings to say that it's late still falls overdue.
- **Filing while a team is away asks whether to Amend or Replace.** A team counts as away from when its plan is filed until it's home. Replace starts a new watch, with no calls. Amend keeps every call, and the alarm, search and sheet follow the new plan. It's only offered if the first day and the clock are unchanged, every night up to the last check-in from a planned place is at the same place, by name, and a check-in is left unanswered. A late team's calls on its last day answered nothing, and still answer nothing once it's given another night.
- The turning point is the last point before the team first can't go straight home on confirmed fuel with its reserve. A team that's already heading toward the base finishes its leg first. A plan can pass and still have one, if confirmed fuel lies beyond it.
- The drift is an outer limit. It uses the fastest current anywhere in the plan, from when the boat first set off or last called from off the plan, and from sunrise on a working day.
- If another tab changes the row that's being typed in, the entry is dropped, with a message. People, cargo and containers go by position, so the same happens if it adds or removes any row of that list.
- A name needs a letter or a digit that can be seen. Two places have the same name if they differ only in case, in spacing or in invisible characters. A file that breaks either rule opens, but doesn't pass, unless a place's name is blank, with only spaces or invisible characters. That file is turned down.
- A stop's fuel "on the way out" is collected the first time that the team leaves it, and "on the way back" the last. What doesn't fit isn't counted, and gets a caution. That gives the room that the trip plan has, with every unconfirmed stop empty, and at an unconfirmed stop says that none of its fuel is counted.
- Speed falls evenly from empty to full load. Containers always weigh as if full, at 0.75 kg a liter, and food is never counted as eaten. Each leg's minutes and liters are rounded up.
- The whole plan is on one clock, UTC−3, −4 or −5, whatever the device's zone.

## Stet's parts

It uses the look, icons, tabs, dialog, menus, toasts, tooltips, uploads, extra/data_table, extra/sortable, extra/undo and extra/zoomable. It leaves out:

- extra/tree_view, since most routes are one long chain, which would indent off the page. The map shows the branches.
- combobox, since a trip has few enough places and contacts for a plain select.
- shortcuts, since nearly all the work is in fields, where the keys for Undo belong to the text.
- relative_time, since the office needs the exact minutes that are left.
