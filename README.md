# Collar Battery Book

A collar maker's register of wildlife tracking collars, batteries, seasonal schedules and deployments. It estimates what each battery has left and the last safe day to recover each collar, and answers the question that researchers keep asking: can we record more often, and still get the collar back?

It's a web page with no server, written in Stet. **Stet's pages are experimental,** and this one has only been tried in Chromium.

    stet run --watch    # serves it at http://127.0.0.1:8080, with Node 22.15 or later
    stet test           # runs the tests
    stet prove          # proves the claims
    stet release        # writes site/dist, which works from any folder of a static host

## Using it

A first visit shows a sample book with made-up figures. **Start my own** clears it.

- **Deployments** lists every collar, with those that may die before their release at the top.
- **Open one** for its last safe day, its early and late dates, a chart, and a ledger of where the charge goes. Move **Pace**, or pick another schedule, to see whether it would last, and then record the change. A collar in trouble is offered gentler schedules, or an earlier release.
- **Schedules, Collars and Batteries** hold the rest. Each cost has a low and a high figure. A form isn't saved while a number or a date is out of range or has too many decimal places, and says what that field takes.
- The book stays in this browser. Undo goes back 50 changes, until a reload or a change in another tab. The book menu downloads and restores backups.

## How it reckons

The brief leaves these open, so they're this page's decisions.

- A battery is followed a day at a time from the day that it was made, through every collar that it's been in. It loses a fixed share of its rating each year. Cold is allowed for only by its usable share.
- The **early** dates take the lowest capacity and every highest cost at once, and the **late** dates the opposite. They're bounds on the figures entered, and not probabilities. Forecasts stop five years after the release, or after today if that's later.
- The **reserve** runs the beacon, at its highest cost, for the days allowed to find the collar. A collar **runs out** when only that is left. The page assumes that the collar is set to stop its positions then, and can't make a real one do so.
- The **last safe day** is the day before the early date for running out. A collar is **at risk** if that's before its release, and **won't last** if it runs out by its release even in the best case.
- After its release, a collar is charged for its schedule or its beacon, whichever costs more, until it's marked as recovered.
- A schedule change takes effect at the midnight that begins its first day. Where changes overlap, the one entered last wins.
- A change that's still to come is refused if the collar wouldn't last and would be worse off for it, with an earlier last safe day or with less to spare at its release in the worst case. One dated today or earlier is a record of what happened, and is accepted. So are a new deployment, a correction and the removal of a change, after which the collar is flagged if it needs to be.
- A **gentler offer** is a version of the schedule on its first day. On no day up to the release does it take more fixes than the collar was set to, counting all its changes and any schedule that's being tried. One headed "Keep every fix" takes just as many. It may end early, on the day before the collar's schedule changes, and then its card gives its last day. Of each kind, the offer with the most fixes is shown, and of equals the one that ends soonest.
- An offer's card, like the planner, names each change that it would override, apart from one that's already under way on its first day.
- A transmission costs the same whatever it carries, up to 24 fixes, and each fix bears its share of one.
- Dates run from 1990 to 2099. Charge is worked out in whole microamp-hours and shown to the nearest mAh, so a column may seem to be out by 1 or 2.

## The rules, and what's proved

These are proved for every input, in the files of site/src that are named.

| Rule | What's proved | Where |
|-|-|-|
| The reserve is never spent on positions | Whatever the schedule, a forecast day that takes any position ends with enough to run the beacon for the whole search. A collar that's forecast to last can't be given a future change that stops it from lasting. | drain, mission, advice, book |
| A planned change does no harm | For a collar that's still out, a change that's still to come is allowed exactly when the collar would last, or its last safe day is no earlier and it has no less to spare. The book records no other. No day up to the release that was safe stops being safe. | advice, book |
| A change affects only the days after it takes effect | The charge up to a change's first day is just what it would be without the change, and a day outside the change costs what it did. Editing or deleting a schedule changes no deployment. | mission, program, book |
| A fix planned twice for one minute is counted once | A day's fixes are the number of its minutes that any period plans. Repeating a period adds none, and adding one loses none. | schedule |
| The dates are right for the daily costs | Each date is the first day that the charge is down to the reserve, or to nothing. Early is never after late, and every day up to the last safe day ends with the whole reserve. | life, forecast |
| No doubtful collar goes unflagged | Until its release, a collar is flagged exactly when its worst case doesn't last. One that lasts can pay for every planned fix. | forecast, report, mission |
| Offers last, and are gentler | Every offer lasts in the worst case. On each day up to the release, a gentler one takes no more fixes than the plan that it replaces, and "Keep every fix" takes just as many. If any of the slower paces that it tries is gentler and lasts, or bigger batches keep every fix and last, for all the days asked for or until the schedule changes, something is offered, unless that's just what the collar is set to do. | advice, remainder, pace |
| The book is consistent | No collar or battery is in two deployments on one day, and each deployment has a collar, and a battery that had been made. A saved book or a backup is checked for this as it's read. | book, deployment |

The rest is only tested, mostly against answers worked out by hand:

- what a day costs, from a collar's and a battery's figures, which all the proofs above start from
- which minutes one period plans, which is also compared with a plain model on generated periods
- which of "at risk" and "won't last" a flagged collar gets, and the ledger's amounts
- which schedules are tried as offers. They're a ladder of intervals and batch sizes, so a schedule made by hand may fit in a few more fixes
- that the offer with the most fixes is the one shown, and that something is offered when bigger batches would last but lose fixes. Offers are also compared with a plain search on generated plans
- all that the page shows and does: figures, drawings, forms, saving, Undo, backups, two tabs, a phone's width and a book of 300 deployments

## The code

The rules are in files with no vars or views: `season`, `schedule` and `program` say when fixes are taken; `hardware`, `drain`, `life` and `mission` run a battery down; `forecast`, `ledger`, `report`, `pace`, `remainder` and `advice` draw conclusions; and `book` is the register. `store` saves it, and `app` is the page's frame.

The page uses Stet's look, data_table, undo, uploads, icons, dialog, menus, toasts, tooltips and shortcuts. It leaves these:

- tabs, since the four screens are links, which Back and bookmarks follow
- combobox, since a native select finds a serial by typing, and gives a phone its own picker
- range_slider, since low and high costs are copied from a data sheet to three places
- sortable, since the order of a schedule's periods makes no difference
- zoomable, since the chart always fits its width, and the pointer reads off each day
