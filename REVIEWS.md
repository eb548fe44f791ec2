# Reviews

## 9 January 2027, at 581a912

I read the rules, the state and the views, and drove the built page in Chromium. I tried calls that were logged late, out of order, twice and taken back; half-typed dates and times; odd figures in English and Portuguese; full storage; a killed browser; long names on a phone and a tablet; printing 90 days; and opening 365 days among 100 places. A separate model agreed with the page on 60 random trips (arrivals and fuel), and on 108 random calls and take-backs (the log's order, the check-in question, the alarms and the drift). I didn't try two tabs at once.

The inputs below begin with the March trip, from TICKET.md's cases.

### Bugs

1. **After missed check-ins, a laden boat is told to turn back on fuel that won't keep its reserve.**
   - **Input:** Give day 3 350 kg of samples, and file the plan. Log Monday's check-in from Village, and nothing on Tuesday or Wednesday. On Thursday at 08:00, log a call from 10 km past Plot toward Village, with 110 L. Answer No to "Is this day 3's check-in?", as the form says to for a team that's still on its way.
   - **Right answer:** No safe way home. The filed plan has the boat at 880 kg there, so going home burns 37 L and 46 L, and takes 118 L with the reserve. The page says just that if the answer is Yes.
   - **What it did:** It said Turn back, and "Going home takes 107 L with the reserve", with no warning about the load. That's the figure without the samples. The team would get home with 27 L, against a reserve of 35 L.
   - This follows the earlier ticket's formula, which takes the load from the day of the next unanswered check-in. But it breaks that ticket's "must hold", that the team is only told to turn back if that keeps the reserve.
2. **One long place name pushes each day's controls out of reach.**
   - **Input:** Rename Village "Comunidade de São Francisco do Aranapu", and open Days in a window that's 1,024 pixels wide.
   - **Right answer:** Each day fits its panel, and its buttons can be pressed.
   - **What it did:** Every day's card ran under the checks beside it, which hid the sunset and the buttons that add and remove a day. Clicking where "Remove day 1" is did nothing. On a phone that's 390 pixels wide, the page grew to 517 and scrolled sideways. "Comunidade Boca do Mamirauá" is enough to make it do that.

### For the owner to decide

I saw each of these. Most are deliberate, but each could hurt someone. The worst are first.

1. **A homecoming ends the watch's overdue alarm even if the team has called from the river since.** Log Wednesday's check-in from Plot. On Thursday at 22:00, with the team overdue, log "home for good" from Base, dated Monday 08:00. The alarm goes, with no warning, and the page says "The team is home" above a log whose latest call is from Plot. Should that be refused, or asked about?
2. **Once the team counts as home, no call can be logged, even while it needs help.** Log a call for help at 11:00, and then a homecoming dated 10:00. The page says both "The team needs help" and "The team is home", and has no call form until the homecoming is taken back.
3. **A call with no point starts the drift again.** After a call for help from the bend at 11:00, the drift is 24 km at 17:00. Log "Still adrift, no idea where" then. The directions lose both the drift and the bend, which is left only in the log and as the map's "Earlier call". Should drift count from the last known point?
4. **After a missed check-in, the advice counts fuel that the plan has the team taking already.** Confirm 40 L out and 30 L back at Village. With Monday's check-in missed, log a call on Tuesday at 09:00 from 30 km past Village, with 50 L, and answer No. It's Turn back, counting on 70 L at Village, with the usual line about asking the team. With Yes it's No safe way home, counting on 30 L.
5. **Replacing an overdue team's plan doesn't say that it's overdue.** On Monday at 22:00, file another trip that starts on Tuesday. The question only says that the plan and its log will be replaced. "End the watch" does warn that nobody will be told of a missed check-in.
6. **A plan is filed even if the figure that was just typed is turned down.** Type 650.5 as the cargo's weight, and press "File this plan". It's filed with the old 200 kg, beside a notice that only says "This isn't valid". At 650 kg it's overloaded, and breaks its reserve.
7. **Printing during a search leaves the search out.** After a call for help from the bend, the paper says "Begin at Base", and doesn't have that call or its drift.
8. **Two things lose work without asking.** "Copy the filed plan to the form" replaces a different plan, which is gone for good after a reload. A half-entered call, even one for help, is dropped on going to Trip plan and back.
9. **An accent hides a contact who's aboard.** A plan passes with "João" in the boat and "Joao" expecting its calls.
10. **The advice doesn't warn of travel before sunrise.** A call from the bend at 02:00 is told that it would reach Village at 04:00, with nothing about the dark.
