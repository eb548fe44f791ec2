# Reviews

## 9 January 2027, at 581a912

I read the rules, the state and the views, and drove the built page in Chromium. I tried calls that were logged late, out of order, twice and taken back; half-typed dates and times; odd figures in English and Portuguese; full storage; a killed browser; long names on a phone and a tablet; printing 90 days; and opening 365 days among 100 places. A separate model agreed with the page on 60 random trips (arrivals and fuel), and on 108 random calls and take-backs (the log's order, the check-in question, the alarms and the drift). I didn't try two tabs at once.

The inputs below begin with the March trip, from TICKET.md's cases.

### Bugs

1. **After missed check-ins, a laden boat is told to turn back on fuel that won't keep its reserve.**
   - **Input:** Give day 3 350 kg of samples, and file the plan. Log Monday's check-in from Village, and nothing on Tuesday or Wednesday. On Thursday at 08:00, log a call from 10 km past Plot toward Village, with 110 L. Answer No to "Is this day 3's check-in?", as the form says to for a team that's still on its way.
   - **Right answer:** No safe way home. The filed plan has the boat at 880 kg there, so going home burns 37 L and 46 L, and takes 118 L with the reserve. The page says just that if the answer is Yes.
   - **What it did:** It said Turn back, and "Going home takes 107 L with the reserve", with no warning about the load. That's the figure without the samples. The team would get home with 27 L, against a reserve of 35 L.
   - This follows the earlier ticket's formula, which takes the load from the day of the next unanswered check-in. But it breaks that ticket's "must hold", that the team is only told to turn back if that keeps the reserve.
2. **One long place name pushes each day's controls out of reach.**
   - **Input:** Rename Village "Comunidade de São Francisco do Aranapu", and open Days in a window that's 1,024 pixels wide.
   - **Right answer:** Each day fits its panel, and its buttons can be pressed.
   - **What it did:** Every day's card ran under the checks beside it, which hid the sunset and the buttons that add and remove a day. Clicking where "Remove day 1" is did nothing. On a phone that's 390 pixels wide, the page grew to 517 and scrolled sideways. "Comunidade Boca do Mamirauá" is enough to make it do that.

### For the owner to decide

I saw each of these. Most are deliberate, but each could hurt someone. The worst are first.

1. **A homecoming ends the watch's overdue alarm even if the team has called from the river since.** Log Wednesday's check-in from Plot. On Thursday at 22:00, with the team overdue, log "home for good" from Base, dated Monday 08:00. The alarm goes, with no warning, and the page says "The team is home" above a log whose latest call is from Plot. Should that be refused, or asked about?
2. **Once the team counts as home, no call can be logged, even while it needs help.** Log a call for help at 11:00, and then a homecoming dated 10:00. The page says both "The team needs help" and "The team is home", and has no call form until the homecoming is taken back.
3. **A call with no point starts the drift again.** After a call for help from the bend at 11:00, the drift is 24 km at 17:00. Log "Still adrift, no idea where" then. The directions lose both the drift and the bend, which is left only in the log and as the map's "Earlier call". Should drift count from the last known point?
4. **After a missed check-in, the advice counts fuel that the plan has the team taking already.** Confirm 40 L out and 30 L back at Village. With Monday's check-in missed, log a call on Tuesday at 09:00 from 30 km past Village, with 50 L, and answer No. It's Turn back, counting on 70 L at Village, with the usual line about asking the team. With Yes it's No safe way home, counting on 30 L.
5. **Replacing an overdue team's plan doesn't say that it's overdue.** On Monday at 22:00, file another trip that starts on Tuesday. The question only says that the plan and its log will be replaced. "End the watch" does warn that nobody will be told of a missed check-in.
6. **A plan is filed even if the figure that was just typed is turned down.** Type 650.5 as the cargo's weight, and press "File this plan". It's filed with the old 200 kg, beside a notice that only says "This isn't valid". At 650 kg it's overloaded, and breaks its reserve.
7. **Printing during a search leaves the search out.** After a call for help from the bend, the paper says "Begin at Base", and doesn't have that call or its drift.
8. **Two things lose work without asking.** "Copy the filed plan to the form" replaces a different plan, which is gone for good after a reload. A half-entered call, even one for help, is dropped on going to Trip plan and back.
9. **An accent hides a contact who's aboard.** A plan passes with "João" in the boat and "Joao" expecting its calls.
10. **The advice doesn't warn of travel before sunrise.** A call from the bend at 02:00 is told that it would reach Village at 04:00, with nothing about the dark.

## 9 January 2027, a second review, at bceabc6

I read the rules, the state and the views, and drove the built page in Chromium, where the review above hadn't been. With two tabs, I typed in rows that the other removed, logged calls while the other was asking to amend or take back, and came back to a tab by Back. I also tried amending in mid-trip, the cautions against the leg table, dragging days, a jump of the clock, a watch from the older storage, positions in three languages, 18 damaged or odd files, a downloaded plan opened elsewhere, swiping over the map, and printing the trip plan with long names, in dark mode and zoomed. 2,500 random presses and entries in two tabs gave no panic.

Two calls that a script logged at the same instant, from two tabs, lost one with no message. With 5 ms between them both were kept, so I don't count that. I didn't try any other browser.

The inputs below begin with the March trip, from TICKET.md's cases.

### Bugs

1. **The form says that confirmed fuel "isn't counted", when the plan only passes because it is.**
   - **Input:** Give Plot a confirmed 100 L on the way out, and day 3 ten hours of engine time.
   - **Right answer:** No such caution, or one that says that it only applies if Village has its unconfirmed 40 L. On confirmed fuel alone, the boat reaches Plot with 135 L, and all 100 L fit. The trip plan takes on all 100 L, and gets home with 49 L.
   - **What it did:** Under "This plan passes", it said "Not all the fuel at Plot fits on day 3. There's room for 65 L of the 100 L. The rest isn't counted." A team that believes it, and has only 65 L left at Plot, is relying on unconfirmed fuel. If Village is empty, it gets home with 14 L, against a reserve of 35 L. The form itself fails the plan if 65 L is entered.
2. **A replaced plan is lost for good, though the page promised that Undo would bring it back.**
   - **Input:** Have the page open in two tabs, with the plan neither filed nor downloaded. In the first, choose New, Blank plan and Replace. In the second, name the new trip.
   - **Right answer:** The question says "Undo brings it back until you close the page", and the page is still open. So the March trip can be brought back, or else the question doesn't promise that.
   - **What it did:** The first tab's Undo was disabled, with no message. The second's only went back to the blank plan. README.md doesn't give this limit either.

### For the owner to decide

I saw each of these, and none is in the list above. The worst are first.

1. **The alarm can be out of sight while the page is open.** File the plan, scroll down to day 5 on the form, and wait until Monday at 21:30. The alarm is about 1,000 pixels above the window, and nothing in sight mentions it. The tab's title doesn't change either, so an office that's working in another tab isn't told. Should it stay in view, and show in the title?
2. **Amending can end an overdue alarm, with no call and no warning.** Log Thursday's check-in from Village. On Friday at 16:00, with the team overdue, add a day after day 4, file, and choose Amend. The search goes, and the page says "Next check-in in 3 h". The question only says that "the alarm follows the new plan".
3. **A check-in at midnight is taken as the start of its day.** Set day 3's to 00:00, and the plan passes with no caution. After Tuesday's check-in, there's a false search on Wednesday at 02:00. Once that's answered, no call is expected for 41 hours, which include all of the fieldwork and night 3. The form still says that "someone expects a call every night".
4. **"No safe way home" raises no alarm, and the next call wipes it.** Log a call from the bend on Monday at 11:00, with 58 L. It shows only on the office's screen. Then log the check-in from Village with no liters. The page says just "Next check-in in 24 h", from Plot, and only the log has the 58 L. An earlier ticket asks for no advice then, but should a warning stay?
5. **A call for help from 60.5 km can't be logged, and nothing says why.** Choose "Past Base toward Village", and type 60.5. "Log the call" stays disabled, the field isn't marked, and nothing on the form says that kilometers must be whole.
6. **Amending in one tab drops a half-entered call in another,** with no message, even if it's a call for help. The plan's rows do give one.
7. **Correcting the name of a camp that the team has slept at rules out Amend.** After Thursday's check-in, rename Village, and file. Only Replace is offered, which erases the log, and starts a false search at Base, overdue since Monday.
8. **A position isn't checked against the river's length.** Give Village 3.2 and -64.8, with the latitude's minus sign forgotten. The plan passes, and the search sheet puts Village at 3.2000° N, over 700 km from a base that's 100 km away by river.
9. **A zoomed map prints as a fragment.** Press Zoom in once on the search sheet, and print. The map on paper has no place's name on it, and leaves out Base and Plot. The trip plan's map is cut in the same way.
10. **Undo on the office's screen changes the form, unseen.** Open the plan from a file, file it, log a call, and press Undo. The call stays, and the form goes back to the plan that it had before.
11. **Borrowed daylight can pass an arrival after dark,** though only by minutes. Make the trip 200 km downstream to a camp with no position, leaving at 11:25, and back the next day from 07:00, with a check-in at 19:00. It passes, with a caution that it ends 3 minutes before sunset. With the camp at 4.085° S, 63.141° W, it arrives 2 minutes after sunset, and fails.
