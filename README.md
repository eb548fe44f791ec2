# River Fieldwork Travel Plan

A form for research trips by boat on Amazon rivers. It checks the fuel, the daylight and the way back, and then tells the home office when to treat the team as overdue and where to begin looking. It runs in the browser, with no server.

1. **Form.** Enter the river legs and fuel stops, the days, the boat and its load, and the team. Each problem comes with a remedy. The first visit shows an invented trip with two faults to mend.
2. **Trip plan.** Print it and take it along.
3. **Home office.** File a plan that passes, print its search sheet, and log each call. The page raises the alarm when a check-in is overdue.

Everything is saved in this browser only. To give a plan to an office on another computer, choose Download, and have it opened and filed there. The alarm only shows while the page is open, so the office should keep the printed sheet too.

It's written in Stet, whose pages are experimental. It has only been tried in Chromium, and never on a river: its answers are as good as the speeds, currents and burn rate that you give it.

    stet run --watch                  # serves it at http://127.0.0.1:8080
    stet prove --thorough
    stet test --thorough --scripts

The rules are in site/src/rules, the state in desk.stet and office.stet, and the screens in site/src/views.

## The rules, and how each is checked

The proofs are about the rules' functions, for calls that return. What the page draws from them is only tested, by reading its figures, tables and drawings back.

| Rule | Proved | Only tested |
|-|-|-|
| **A plan passes only if the reserve is whole on every leg, without unconfirmed fuel.** | That rule. The legs lead from the base to the trip's end with no gap, and each has the time for its reach and the fuel for that time. Only a stop that's marked confirmed gives confirmed fuel. Finding more fuel than that can't break the reserve. | Which day each leg falls on, adding up its load, how much the load slows the boat, which way is upstream, and that each stop's fuel is collected once. Generated trips are compared with a separate, slow model. |
| **Fuel aboard never exceeds the containers' capacity.** | That rule, whether or not the unconfirmed stops have fuel. A plan that starts with too much doesn't pass. | Adding up the containers. |
| **Every night away has exactly one location, and a named person expecting contact.** | Each day has exactly one end place, which is where the next begins. A plan passes only if each has a contact with a name, and the last is at the base. Removing a place or splitting a leg leaves each day's destination as it was. | What counts as a blank name, and refusing two places with one name. |
| **The boat travels in daylight, and isn't overloaded.** | A plan that passes has no leg that leaves before sunrise, arrives in the dark, or is over the full load. | The times of the legs, and sunrise and sunset, which agree with another formula to two minutes on five sample days. |
| **The return is tested at each unconfirmed stop.** | Given the legs of the way home, the team is told that it can get home just when they keep the reserve. | Finding those legs, and the turning point. |
| **The team is overdue when an unanswered check-in has run out of time.** | That rule, in minutes from the start of the trip. Silence never counts as being home, and a call can't answer a check-in that's more than two hours away. | Turning the clock into those minutes, and counting the check-ins that have been answered. |
| **A search covers the planned route.** | For a run of silent days, it begins where the first of them began, and has every leg of travel in them. | Choosing those days, the leads about fuel, and the drift. |

That a sound plan does pass is only tested. Only a plan that passes can be filed, which is checked on every filing, and again each time that it's loaded.

## Where the brief was silent

The first three are the ones that an institute is likeliest to want otherwise.

- **Darkness fails a plan.** So does leaving before sunrise, an overload, a current as fast as the boat, a check-in that's due before the team arrives, an unnamed person aboard, or no way to call in. Arriving within 30 minutes of sunset is only a caution.
- **There's one check-in a day,** including one from the base on the last. A call can be logged from two hours before it's due, and answers any that were missed before it.
- **One plan is filed at a time.** Filing another, even an amended one, replaces it and its log of calls, after asking.
- The turning point is the last point before the team first can't go straight home on confirmed fuel with its reserve. It takes no account of daylight. A plan can pass and still have one, if confirmed fuel lies beyond it.
- A stop's fuel "on the way out" is collected the first time that the team leaves it, and "on the way back" the last. What doesn't fit isn't counted.
- Speed falls evenly from empty to full load. Containers always weigh as if full, at 0.75 kg a liter, and food is never counted as eaten. Each leg's minutes and liters are rounded up.
- The whole plan is on one clock, UTC−3, −4 or −5, whatever the device's zone.

## Stet's parts

It uses the look, icons, tabs, dialog, menus, toasts, tooltips, uploads, extra/data_table, extra/sortable, extra/undo and extra/zoomable. It leaves out:

- extra/tree_view, since most routes are one long chain, which would indent off the page. The map shows the branches.
- combobox, since a trip has few enough places and contacts for a plain select.
- shortcuts, since nearly all the work is in fields, where the keys for Undo belong to the text.
- relative_time, since the office needs the exact minutes that are left.
