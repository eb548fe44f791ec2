# River Fieldwork Travel Plan

This page is for researchers who take a boat to remote plots on Amazon rivers, and for the home office that waits for them. It checks a trip's fuel, daylight and way back. It then tells the office when to treat the team as overdue, where to begin looking, and whether a team that calls in should carry on or turn back. It runs in the browser, with no server.

## Start it, and try a trip

The page is written in Stet. Run this in the project's folder, and open http://127.0.0.1:8080.

    stet run --watch

The first visit shows an invented trip that starts in a week. It has two problems, and each comes with a remedy.

1. Under **River**, confirm the fuel at Vila Aurora, with the switch that says **Unconfirmed**.
2. Under **Days**, set day 2's **Leave at** to 08:00. The plan now passes, with 7 days, 470 km and 262 L burned. The team can turn back anywhere, and the fuel is lowest at 91 L.
3. Open **Trip plan**, which the team prints and takes along. The boat gets home with 113 L.
4. Go back to **Form**, and press **File this plan**. That opens **Home office**, with a search sheet for the office to print. It begins day 1 at Tefé station, day 2 at Vila Aurora, days 3 to 5 at Castanhal plot, and days 6 and 7 at Lago Preto plot.
5. Under **Log a call**, choose "Past Boca do Japurá toward Vila Aurora", enter 20 km and 200 L, and press **Log the call**. The advice is "Carry on", since going on takes 156 L. Going home takes 53 L.
6. Log the same call with 150 L, and the advice is "Turn back".

For your own trip, choose **New**, and then **Blank plan**. To give a plan to an office on another computer, choose **Download**, and have it opened and filed there. If the trip changes on the way, copy the filed plan to the form, change it, file it again and choose **Amend**.

## What's proved, and what's only tested

The three rules of SPEC.md are proved.

1. **A plan passes only if the reserve is whole on every leg, without unconfirmed fuel.** No leg is left out, and each has the time and fuel for its length, load and current. Confirmed fuel is counted once, and finding more can't break the reserve.
2. **Fuel aboard never exceeds the containers' capacity,** whether or not the unconfirmed stops have fuel. A plan that starts with too much doesn't pass.
3. **Every night away has exactly one location, and a named person expecting contact.** Each day ends at one place, where the next begins, and a plan passes only if each day has a named contact.

So are most of the rules for passing a plan, turning back, the log of calls, the alarms, the search, the advice and amending. Each of those is marked "Proved" where it's given below, and **any rule without that mark is only tested.**

A proof covers a function of the rules, whenever that gives an answer. These parts, which many of the proved rules depend on, are only tested:

- The page's own work is to read its fields and the clock, to save, and to draw. Tests read its figures, tables and drawings back, and check its layout in Chromium at widths from 320 to 1,280 pixels.
- Dates and times are turned into minutes of the trip, and names are looked up, judged and compared.
- The containers' capacity is added up, and also sets their weight.
- Sunrise and sunset are worked out for a position and a date. They agree with another formula to two minutes on five sample days.

Generated trips and calls are also compared with separate, slow models, for the legs, problems, cautions about fuel, turning point, advice, order of the log and alarms. Two things were only tried by hand: outlasting a crash, and another tab's save that lands just before this tab hears of it.

These two commands run the proofs and the tests.

    stet prove --thorough
    stet test --thorough --scripts

## Limits

The page has only been tried in Chromium, and never on a river, and Stet's pages are experimental. Its answers are only as good as the speeds, currents and burn rate that you give it.

### Watching a team

- **The alarm only shows while the page is open,** so keep the printed sheet too. A browser may slow a hidden tab or put it to sleep, and its title is then a minute late, or doesn't change until it's woken.
- **Amending or replacing a plan can end an overdue alarm,** though the team hasn't called. The question doesn't say that the team is overdue.
- **Renaming a camp that the team has checked in from rules out Amend,** even to correct it. That leaves Replace, which erases the log, and can start a false search.
- **"No safe way home" raises no alarm.** It only shows in Home office, and the next call replaces it.
- **A call with no point starts the drift again.** Drift before the latest call is left out, and the last known point stays only in the log and on the map.
- **Paper leaves out the calls,** the alarm and any search that's under way. The printed sheet always begins at the planned camps.
- **There's one check-in a day,** including one from the base on the last. After a morning check-in, the next may be well over a day away, with no call expected that evening.
- **One team is watched at a time.** A second team's plan replaces the first's.
- **A half-entered call is dropped with no message** if you go to another screen, or another tab amends the plan. One whose kilometers aren't whole can't be logged, and the form doesn't say why.

### Turning back and the advice

- **Turning back ignores daylight, and counts on confirmed fuel being there early.** The form and the trip plan say so. Only the first turning point is shown.
- **The page can't know whether the team is ahead of its plan or behind it.** If it's on another day than the advice takes it to be, the load, the fuel stops and the camp can all be wrong, so amend the plan.
- **The advice can't know whether a stop's fuel has been taken already.** It names the fuel that each way counts on, so ask the team.
- **The advice goes by fuel alone.** It doesn't warn of travel before sunrise, and isn't brought up to date as time passes.

### The form and the map

- **A figure that's turned down leaves the old one to be filed.** If you type 650.5 kg over 200 kg and press "File this plan", the plan is filed with 200 kg.
- **A long place name pushes each day's controls out of reach.** In a window of 1,024 pixels, the checks can cover the buttons that add and remove a day, and a phone scrolls sideways. A shorter name avoids it.
- **Undo is lost on a reload, or when another tab changes the plan,** though the page promises that it will bring a replaced plan back. Download a plan that you want to keep.
- **Undo only changes the form,** even when it's pressed in Home office, where you can't see that. It never takes back a call.
- **A contact who's aboard isn't noticed under another spelling,** such as Joao for João.
- **A position isn't checked against the river's length,** so a forgotten minus sign reaches the search sheet.
- **A camp with no position borrows its daylight** from a place nearer the base. For each 110 km that it lies east of there, the sun really sets 4 minutes sooner, so an arrival just after dark can pass.
- **A zoomed map prints as a fragment,** so press "Show all" first.
- **The map bends its rivers to fit the screen,** so it grows taller with more places. It only shrinks on a phone that's under 360 pixels wide, where several branches bend at once, or on paper if it's taller than a page.

## The other rules

### Passing a plan

A plan passes just when it keeps the three rules above and all of these, and it can be filed just when it passes. (Proved, but not which problems and remedies are shown.)

- The trip leaves the base, and its last day ends there.
- The boat is never overloaded, and makes headway against every current.
- The boat travels between sunrise and sunset, so a trip by night can't be filed. It arrives by each day's check-in.
- A working day's engine time is counted from sunrise at that camp, and ends by sunset and by that day's check-in. Ending on the minute passes.
- Every check-in is at or after the minute of sunrise at that day's camp. 00:00 is the start of its day, so for midnight, enter 23:59.
- The reserve is at least an hour's burn, rounded up to whole liters.
- Everyone aboard has a name, and weighs more than 0 kg, though cargo needn't. The team has a way to call in.
- No day's contact has the name of anyone aboard, so namesakes have to be told apart. A contact whom no day uses doesn't matter.
- Every place has a name, and no two have the same one.

A name needs a letter or a digit that can be seen. Two names are the same if they differ only in case, in spacing or in invisible characters.

Arriving within 30 minutes of sunset only gets a caution. So does fuel that won't fit, and that caution gives the room that the trip plan has, with every unconfirmed stop empty. At an unconfirmed stop, it says that none of the fuel is counted.

### Legs, fuel and turning back

- The whole plan is on one clock, UTC−3, −4 or −5, whatever the device's zone.
- Speed falls evenly from empty to full load. Containers always weigh as if full, at 0.75 kg a liter, and food is never counted as eaten.
- A day's legs follow one another from its planned start, with time for each fuel stop. Each leg's minutes and liters are rounded up. (Proved.)
- A stop's fuel "on the way out" is collected the first time that the team leaves it, and "on the way back" the last. What doesn't fit isn't counted, and a boat that has run dry gets no more. (Proved.)
- If an unconfirmed stop is empty, the team is told that it can go home, or carry on, just when that keeps the reserve on confirmed fuel. The liters quoted for the way home are the least that would do. (Proved, but not which stops are shown.)
- The turning point is the last camp or whole kilometer before the team first can't go straight home on confirmed fuel with its reserve. A team that's heading toward the base finishes its leg first. With no turning point, it can turn back anywhere. (Proved, unless it sets out with less than the reserve.)
- A plan can pass and still have a turning point, if confirmed fuel lies beyond it. A trip that doesn't end at the base isn't told that it can turn back anywhere.

### Logging a call

A call can be logged at any hour. It's logged, unchanged, just when it keeps these rules. (Proved.)

- The team is still away. Once it's home, take back the homecoming first, whenever the call came, and even if it's for help.
- It has a point or a note.
- Any liters, which are those that the team will leave there with, fit in the containers.
- It's only "home for good" if it's from the base.
- It's only a check-in if that one is unanswered, and was the latest that was past or due within two hours when the call came, under the plan on file.
- A time that was entered isn't still to come, or before the trip's first day.
- A homecoming's entered time isn't in an earlier minute than a logged call from the river. That's any call but one from the base, so it includes one with only a note, or from a base that an amendment has since renamed. An old check-in with no point came from its planned place.

A refused homecoming names the call from the river whose time is the latest, to the second. Of two in one minute, that may not be the one that the log has as the later.

A point is a place, or whole kilometers along a leg, from either end. It's accepted just when it's on that leg. (Proved.) 0 km, or the whole leg, is logged as the place at that end.

The office can enter when a call came, to the minute. It needs both the date and the time, since guessing the date could answer the wrong check-in. Left blank, it's the moment of logging. If a new time changes which check-in the call could be, the form asks again. The log gives both times if the call was logged in a later minute.

### The order of the log

- The log has every call once, in order of when they came. Of two in one minute, the one that was logged later is the later. (Proved, unless the device's clock was set back.)
- A call whose time was left blank comes after all that were logged before it, even if the device's clock has been set back.
- "Latest" and "later" mean in that order, unless a rule says otherwise.
- Take back removes just the call that was logged last. (Proved.) Its button is on that call's line.

### Check-ins and alarms

- The team is overdue just when an unanswered check-in has run out of time. (Proved.)
- A check-in also answers any that were missed before it. One from anywhere but the planned place answers a night's check-in, but only one from the base answers the last, so a team that rings to say that it's late still falls overdue. (Proved.)
- The team is home just when the log has a homecoming. That's its last check-in from the base, or a call that it's home for good, which answers every check-in, even days early. (Proved.)
- A call that's neither a check-in nor a homecoming answers nothing, and never delays or ends an alarm. (Proved.)
- In a plan that passes, no call can be the next day's check-in.
- A call for help raises the alarm, even if it's logged late or is itself the homecoming. That alarm lasts until it's stood down, a later call brings the team home, or that call or the watch is erased. So after a homecoming that's dated before it, the team counts as home, and the alarm stays. (Proved, but not which call is named.)
- Standing down needs a yes, and is logged. It ends every call for help that's been logged, and answers no check-in. (Proved.)
- An alarm stays at the top of every screen, clear of any dialog and of the field that has the focus. The tab's title begins "Help needed", or else "Overdue".

### The search

- While the team is away, there's a search just when it's overdue or needs help. Once it's home, there's only one if it needs help and another call came after its homecoming, and it's then the search as it was before the homecoming was logged. (Proved.)
- It begins at the latest call's point, or its note, unless that was a check-in from the planned place. It then has every leg of travel from the last planned camp that the team checked in from, or else the base, up to today. It names each unconfirmed stop at which those days hoped for fuel. (Proved, but not their order, or the work sites.)
- The drift is an outer limit, at the fastest current anywhere in the plan. It counts from the time of the call at which the search begins, or else from when the boat was to set off, which on a working day is sunrise. (Proved to be no less than that.)
- The map marks the latest point that a call gave. If a later call had only a note, the mark says "Earlier call".

### The advice

The advice is for "that day", which is the later of the next unanswered check-in's day and the day on which the call came, but never past the trip's last. (Proved, and so are all of these but the last.)

- There's advice just when the team is away, the latest call has liters and a point that's still on the plan, and the boat makes headway on every planned leg.
- Going on is straight to that day's camp, all of that day's engine time, and then the later days as planned. A stop gives its confirmed fuel on the day planned, if the team passes it then.
- Going home is straight to the base, and a stop gives whatever going on would be offered there.
- That day's travel and the way home have the load at that day's end, and a part of a leg is rounded as a leg. So no samples are left out, and no fuel is counted, that were to be collected before that day.
- Neither way adds more fuel than fits, or any before the boat has left the call's point. Engine time at a camp doesn't count as leaving it.
- It's "Carry on" if going on keeps the reserve, else "Turn back" if going home does, and else "No safe way home". Less than the reserve does for neither, even at the base. The liters quoted are the least that would do.
- A stop's fuel is named as it's offered, even if only some would fit. If the call came on that day, the advice gives the time of arrival at that camp, counted from when it came, and warns if that's after sunset or the check-in. It allows the usual time at each stop on the way at which that day hopes for fuel, confirmed or not.

### Amending and erasing

- A team is away from when its plan is filed until it's home. Filing another plan meanwhile asks whether to Amend or Replace, or says why it can't be amended. Replace starts a new watch, with no calls.
- A plan can be amended just when the team is away, the first day and the clock are unchanged, every night up to the last check-in from a planned place is at a place of the same name, and a check-in is left unanswered. (Proved.)
- Amending keeps every call as it was logged, and never changes which check-ins have been answered, even for a late team that's given another night. Logging a call or taking one back never changes the filed plan. (Proved.)
- The alarm, the search, the sheet and the advice follow the amended plan.
- A call's point outlasts an amendment just if its places are still there, by name, and its leg still joins them and has the same length. (Proved.) Otherwise the call keeps its words, and has no mark.
- The office's record is only erased with a yes. The step that erases it does nothing if the record has changed since the question. (Only that step is proved.)

### Editing and saving

- Everything is saved in this browser only, and outlasts a crash. A field is saved once you leave it, and a place or a call once you submit it.
- Removing a place or splitting a leg changes no day's destination. (Proved.)
- An entry goes to the row that it was typed in, or is dropped with a message if another tab changes that row. People, cargo and containers go by position, so it's also dropped if that tab adds or removes any row of that list.
- Copying the filed plan to the form doesn't ask first, and Undo reverses it.
- A saved form or a file that breaks a rule for passing still opens. But a file is turned down if a place's name is empty, or has only spaces and zero-width characters.
- A filed plan loads whatever today's rules make of it, since its team may be on the river. If it no longer passes, its sheet is stamped so, and it keeps its log, alarm and search. (Their rules are proved for any plan that has a day, and the loading is only tested.)
- A saved watch is only refused if it's damaged, as when it has no days, its check-ins are out of order, or a call is dated later than it was logged. One whose homecoming is dated before a call from the river loads, and its team counts as home.
- No name on the map meets a place, another name or the water, and fifteen places can be read in full on a phone, a tablet, a desktop and paper. Container counts up to 999, and sizes and weights of four digits, show in full.

## The code

The rules are in site/src/rules, the state is in desk.stet and office.stet, and the screens are in site/src/views. The top of rules/voyage.stet says how the pieces of a trip relate, and only rules/watch.stet can write the log of calls. The tests' shared helpers are in driving.tests and rules/fixtures.tests.

Of Stet's parts, the page uses the look, icons, tabs, dialog, menus, toasts, tooltips, uploads, extra/data_table, extra/sortable, extra/undo and extra/zoomable. It leaves out four:

- extra/tree_view would indent off the page, since most routes are one long chain. The map shows the branches.
- combobox isn't needed, since a trip has few enough places and contacts for a plain select.
- shortcuts would get in the way, since nearly all the work is in fields, where the keys for Undo belong to the text.
- relative_time would round, and the office needs the exact minutes that are left.
