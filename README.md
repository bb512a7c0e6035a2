# Collar Battery Book

A collar maker's register of wildlife tracking collars, batteries, seasonal schedules and deployments. It estimates what each battery has left and the last safe day to recover each collar, and answers the question that researchers keep asking: can we record more often, and still get the collar back?

It's a web page with no server, written in Stet. **Stet's pages are experimental,** and this one has only been tried in Chromium.

    stet run --watch    # serves it at http://127.0.0.1:8080, with Node 22.15 or later
    stet test           # runs the tests
    stet prove          # proves the claims
    stet release        # writes site/dist, which works from any folder of a static host

## Using it

A first visit shows a sample book with made-up figures. **Start my own** clears it. Its notice goes at the first change, and nothing then marks its collars as made up.

- **Deployments** lists every collar, with those that may die before their release at the top.
- **Open one** for its last safe day, its early and late dates, a chart, and a ledger of where the charge goes. Move **Pace**, or pick another schedule, to see whether it would last, and then record the change. The answer names its first day, and its last or that it has none. A half-typed last day is answered as none, and can't be recorded. **Reset** empties it, and puts the other controls back. A collar in trouble is offered gentler schedules, or an earlier release.
- While a schedule or an offer is being tried, the **keys for Undo and Redo** do nothing, wherever the focus is. They work again once it's recorded or reset, or is otherwise gone from the screen. Choosing only a first or last day isn't yet a trial. The Undo and Redo buttons always work.
- A recovered collar's **chart** runs a little past the recovery, while its battery is on the shelf, and ends if that goes out again.
- If a collar is still out and its last safe day is before today, the top of its screen says how many days ago that was, or that it had none, and to recover it as soon as possible. Nothing else is suggested, since no change can make it last by then. Its badge and its place in the list don't change.
- **Schedules, Collars and Batteries** hold the rest. Each cost has a low and a high figure. A form isn't saved while a number or a date is out of range or has too many decimal places, and says what that field takes.
- **Readings** of a battery's charge are added, seen and removed on a deployment's screen, and under Batteries. Removing one asks first, and so does deleting a battery that has any. A deployment's screen has all of its battery's. The list gives the day of the latest for each collar's battery, or, for a recovered collar, the latest by the time that it came back.
- **Paste readings**, on Deployments, takes one to a line, as in `C-1, 2027-05-20, 4000, 4200`, with commas or tabs between and figures in plain digits. Each goes to the battery that was in that collar on that day, and of two for one battery and day, the later wins and they count as one. If any line is bad, nothing is saved, and each is given by its number, counting blank lines. One Undo takes back the lot.
- A collar or a battery can't be booked for another deployment until it's marked as recovered.
- An edit that gives a deployment **another battery** asks first if the old one has readings from the deployment's start to its recovery, or on from its start if it's still out. Those days are taken as they were before the edit, with both ends. The question says how many readings there are, which battery keeps them, and that they'll no longer count for this collar. A no saves nothing, and leaves the form as it was filled in. The book can't know which battery a reading came from, so readings never move: any that were the new battery's have to be entered for it, and removed from the old one, by hand. Undo and Redo don't ask.
- Deleting a deployment or a change that has begun takes its days out of the battery's history, so the page asks first.
- It also asks before a change is removed from a collar that's still out, if the collar then wouldn't last and would be worse off. The question gives the last safe day with the change and without it, or, if those are the same, the worst-case amounts to spare. Undo and Redo ask it too, if they'd remove such a change, but don't ask about readings. Any other change is removed with one click.
- Each change under **Schedules on this collar** has a button to **move its days**, whether it's to come, under way or over, and on a recovered collar too. As in the planner, the first day is from the start to the release, or to the recovery if that's sooner, and any last day is from the first up to 2099. A day that's outside those, or half typed, can't be saved, and the form says why. Otherwise it gives the difference in positions, and the new last safe day unless the collar is recovered. It says that it corrects the record if a day up to today, on which the collar was out, would get another schedule. One Undo takes a move back, and neither Undo nor Redo asks about one.
- The book stays in this browser. Undo goes back 50 changes, until a reload or a change in another tab. A form isn't saved if another tab has changed its record since it was opened. The book menu downloads and restores backups. If the saved book can't be read, its backup is the text as it was saved.
- Drafts aren't kept. Escape, Back or a reload drops a form that's half filled, and a browser that's killed can lose the last minute's saves.

## How it reckons

- A battery is followed a day at a time from the day that it was made, through every collar that it's been in. It loses a fixed share of its rating each year. Cold is allowed for only by its usable share.
- A collar has one set of **costs**, which apply to its past deployments too. Editing them, as after a refit, alters what each of its batteries is reckoned to have given, and so the dates of any that's now in another collar.
- A **reading** is a battery's charge at the midnight that begins its day, which is also the end of the day before. It's the charge that's **usable in the field**, and the usable share isn't applied to it again, so one taken on a warm bench has to be reduced for the cold before it's entered. It has a low and a high figure, in whole mAh from 0 to the rating, and a day from the battery's making up to today. A second for a day replaces the first. Neither an edit of the battery nor a restored backup can put one outside those ranges. If the device's clock is put back, a saved reading still counts, and no offer begins before it. At that midnight the worst case becomes the low figure and the best the high one, in that deployment and in later ones.
- A reading can lift a case that had run out, so each date is the first day from which the charge **stays** down. A day counts as safe if it ends with more than the reserve in the worst case, or if a later reading's low figure is above the reserve.
- **To spare** starts from the last reading taken by the end of the release day, which includes one that's dated the day after. The ledger has one line for all that the readings up to then added or took off, and the budget bar's battery grows or shrinks by as much.
- A reading **doesn't fit** if its high figure is 1 mAh or more below the worst case, or its low figure that far above the best, as reckoned from new or from any one earlier reading. It still counts, and is marked with the widest gap and where that's reckoned from. If it's both too low and too high by as much, it's called too low. While it's the battery's latest, a deployment that isn't recovered warns that its dates may be wrong, and is marked in the list.
- The **early** dates take the lowest capacity and every highest cost at once, and the **late** dates the opposite. They're bounds on the figures entered, and not probabilities. Whenever a collar drops off, at its release or later, its beacon goes silent between them. Forecasts stop five years after the release, or after today if that's later.
- The **reserve** runs the beacon, at its highest cost, for the days allowed to find the collar. A collar **runs out** when only that is left. The maker's collars stop their positions then, and the forecast relies on that.
- The **last safe day** is the day before the early date for running out. A collar is **at risk** if that's before its release, and **won't last** if it runs out by its release even in the best case.
- After its release, a collar may have dropped off or may still be at work. Until it's marked as recovered, each day is charged for its schedule or its beacon: whichever costs more in the worst case, and whichever costs less in the best. Once only the reserve is left, both run the beacon.
- A period whose hours run through midnight takes both its early and its late fixes on each day of its season. So it takes fixes on the morning of the first day, and none on the morning after the last.
- A schedule change takes effect at the midnight that begins its first day. Unless someone chooses that day, it's tomorrow, even on a page that's been left open. Where changes overlap, the one entered last wins.
- A change that's still to come is refused if the collar wouldn't last and would be worse off for it, with an earlier last safe day or with less to spare at its release in the worst case. One dated today or earlier is a record of what happened, and is accepted. So are a new deployment and a correction, even of the opening schedule, after which the collar is flagged if it needs to be. A removal is weighed by the same two measures, but only needs a yes, since the change may have been entered by mistake.
- A **moved change** keeps its schedule and its place in the order, and the days that it gives up go back to what they'd have had without it. A move is **harmful** if the collar is still out, wouldn't then last, and would be worse off than now, by the same two measures. Any other move is simply saved.
- A harmful move is **refused** if the collar is worse off for days that it plans, just as a new change for those days would be. It plans all the days that it gains, unless it corrects the record. Then a run of gained days that begins today or earlier is a record of what happened, as in the planner. So a burst that's under way can't be stretched into the reserve. Any other harmful move **needs a yes**, as a removal does, such as ending a den early or finding that a burst ran longer than was recorded.
- A **gentler offer** is a version of the schedule on its first day. On no day up to the release does it take more fixes than the collar was set to, counting all its changes and any schedule that's being tried. One headed "Keep every fix" takes just as many. It's one unbroken change, so a collar that's short on both sides of a quieter schedule may get none. It may end early, on the day before the collar's schedule changes, and then its card gives its last day. Of each kind, the offer with the most fixes is shown, and of equals the one that ends soonest. If nothing is offered, the page says whether even the slowest pace wouldn't last, or would take more fixes than are planned on some days.
- The **quickest pace** quickens the schedule on its first day, for all the days asked for, whatever else is planned. So it replaces a planned burst, and can take fewer positions in all, which its card says. It's headed "Record more often" only if it adds positions to what's recorded.
- A card counts positions against what's recorded. If its **heading** only holds of a schedule that's being tried, it says so, as in "Record less often than Burst, the schedule being tried". A heading that begins "Stay on" or "Use" names a schedule, and says nothing of the count.
- An offer's card, like the planner, names each change that it would override, apart from one that's already under way on its first day.
- The technician enters the cost of a full transmission. It's charged the same whatever it carries, up to 24 fixes, and each fix bears its share of one.
- Dates run from 1990 to 2099. Charge is worked out in whole microamp-hours, with each day's leak and transmissions rounded up in the worst case and down in the best. It's shown to the nearest mAh, so a column may seem to be out by 1 or 2.

## Known limits

- Hours from 00:00 to 00:00 are one fix a day, and not all day.
- A pasted line whose only figure is `5,400` is read as 5 to 400 mAh.
- A ledger of over 25 rows prints without its total.
- With storage full, a change can be called saved, and be gone after a reload.

## The rules, and what's proved

These are proved for every input, in the files of site/src that are named. They use four terms:

- A collar **lasts** if its release day is safe.
- A change is **planned** if it begins after today, on a collar that's still out.
- An edit **harms** a collar that's still out if it then wouldn't last, and would have an earlier last safe day or less to spare.
- The **ladder** is the 17 intervals, from 1 minute to 24 hours, that Pace and the offers step through.

| Rule | What's proved | Where |
|-|-|-|
| A day costs what the figures say | A battery starts with its usable share of its rating, and leaks a 365th of its yearly loss each day. A working day costs that leak, standby, its fixes and their share of a transmission. A day after the release costs that or the beacon, whichever is more in the worst case and less in the best. The worst case takes the low capacity and the high costs, and the best the opposite. Rounding never undercharges a working day in the worst case, or overcharges one in the best. | hardware, life, mission |
| A fix planned twice for one minute is counted once | In its season, a period plans just the minutes reached by stepping from its start to its end, through midnight if need be. A day's fixes are the number of its minutes that any period plans. Repeating a period adds none, and adding one loses none. | season, schedule |
| The reserve is never spent on positions | Whatever the schedule, a forecast day that takes any position ends with enough to run the beacon for the whole search, unless a reading for that midnight says less. That's because the collar is taken to stop at its reserve. A planned change can't stop a collar from lasting. | drain, mission, harm, book |
| A planned change does no harm | A planned change is refused exactly when it would harm the collar. If it's recorded, every safe day up to the release stays safe. What's to spare is the charge at the start, or at the last reading by the end of the release day, less the reserve and all that the days from then to the release ask for. | harm, mission, book |
| A harmful removal needs a yes | A removal that would harm the collar is saved only with a yes to those very figures. The book takes any other, and a collar that's still out then keeps every safe day up to its release. | harm, book |
| A change affects only the days after it takes effect | A day has the schedule of the last change entered that covers it, or else the opening one. The charge up to a change's first day is just what it would be without the change, and a day outside the change costs what it did. Editing or deleting a schedule changes no deployment. | program, mission, book |
| A move alters only its own days | It alters one change's first and last day, and nothing else in the book. A day that the change covers both before and after, or neither, keeps its schedule, and one that it gives up has what it would without the change. It counts as correcting the record exactly when a day up to today, on which the collar was out, gets another schedule. If it doesn't, no charge up to the end of today alters. | mission, moving, book |
| A harmful move is refused, or needs a yes | A move within the planner's limits is saved with no question exactly when it wouldn't harm the collar. A collar that's still out then keeps every safe day up to its release. A harmful move that adds no day needs a yes to those very figures. One that only adds days, and doesn't correct the record, is refused. Any harmful move is refused exactly when the days that it plans are to blame, which is when the collar is worse off than with the same move less those days, and otherwise needs that yes. | moving, harm, book |
| The days that a move plans can't stop a collar from lasting | They're just the days that "How it reckons" gives, even if the move also gives some up. Whatever is said yes to, a day up to the release that's safe now, and would be with the move less those days, is safe after the move. | moving, book |
| A reading changes nothing before it, and all after it | At its midnight the two cases are its two figures. The charge at any midnight depends on no later reading. From a reading on, it depends only on that reading, and on the days and readings that follow. | life |
| A reading that doesn't fit stands out | Given a battery's history, a reading is marked exactly when it's 1 mAh or more outside the worst or best case from new or from any one earlier reading. The mark has the widest gap, and a place that gives that gap. A deployment is in doubt exactly when it's not recovered and its battery's latest reading is marked. | fit, report |
| Readings stay in range | A reading is saved exactly when its battery is there, its day is from the making up to today, and its high figure is within the rating. Saving or removing one alters only that day's reading of that battery. No other edit alters a battery's readings, or leaves one above its rating or before its making. A paste that's refused alters nothing, and a line that's accepted names the battery that was in its collar on its day. | hardware, book, paste |
| An edit leaves no reading behind without a yes | Only a correction of a deployment alters its battery. If the old battery has readings on the days that the deployment had before the edit, it's saved only with a yes to just those readings. No other correction needs one. | book |
| A forecast has its own history | It uses the deployment's own collar and battery. Each day up to the recovery is charged for whichever deployment had the battery, with that one's collar, or else for the shelf. The same goes for what a battery is said to have left today. | history, proofs/history |
| A chart agrees with Batteries | Each day that a chart spans is charged for whichever deployment had the battery, or for the shelf if none did. At each midnight, the worst and the best case that it's drawn from are what Batteries would give on that day. | plot, proofs/history |
| The dates are right | Each date is the first day from which the charge stays down to the reserve, or to nothing. With no readings, that's the first day that it's down. Early is never after late, and every day up to the last safe day ends with the whole reserve, or has a later reading that's above it. | life, forecast |
| The beacon goes silent between the dates | A collar's beacon still sounds at the end of every day before the early date, and is silent by the end of the late one. That holds whenever it drops off, from its release on, if each day's draw is within its figures. Its charge has to have been within its latest reading, or, with none since it went out, between the two cases as it went out. A battery that has only been on the shelf since a true reading is between them. | proofs/forecast |
| A collar that may die before its release is flagged | The list has every deployment once, with its own flag, last safe day, dates for running out and charge left. Until its release or recovery, a collar is flagged exactly when its worst case doesn't last, and "won't last" exactly when its best doesn't either. After its release it's never flagged, even once its last safe day has gone by. Flagged collars come first. One that lasts can pay for every fix on its schedules from its latest reading on. | forecast, report, mission |
| After the last safe day, it's too late to replan | Once that day has gone by, no change that begins after today makes the collar last to a release that's still to come. | forecast |
| Offers last | Every schedule that's offered lasts in the worst case, keeps the seasons and hours, and takes no day that wasn't asked for. A release that's brought forward to a safe day lasts too. | advice, remainder, pace, forecast |
| Gentler offers are gentler | On each day up to the release, an offer takes no more fixes than the plan that it replaces, and "Keep every fix" takes just as many. Of the versions of its kind that are tried and would do, it has the most fixes, and of equals it ends soonest. An early end that would change nothing isn't tried. | advice, remainder |
| Something is offered if anything would do | There's a gentler offer if any schedule with the same seasons and hours would last, and on no day take more fixes than the plan. It may have any intervals and any batch, and run for all the days asked for or until the collar's schedule changes. An early end doesn't count if the collar is already set to be as slow and as batched as it can be until then. | advice, proofs/advice |
| The quickest pace is the quickest | It takes more fixes than the schedule that it quickens would on those days. Of the paces that are tried, none that lasts takes more. It's left out only if none of them both adds fixes and lasts. | advice |
| An edit does just what it says | Adding or correcting a deployment, recovering it, moving its release, and recording, moving or removing a change each alter only that, and alter nothing if they're refused. One is refused only if its record has gone, the book would be inconsistent, a release or a recovery is before the start, or a rule above forbids it. A move is also refused outside the planner's limits, and a move or a removal if its change is no longer as it was. Only recording, moving or removing a change alters a deployment's changes. Saving or deleting a collar, a battery or a schedule alters no other record. | book |
| The book is consistent | No collar or battery is in two deployments on one day, and each deployment has a collar, and a battery that had been made. | book, deployment |
| The budget adds up | With no readings, the parts of the budget bar total the battery's charge when new, less what's to spare. With readings, any difference is shown as what they changed, and that figure is only tested. | ledger |

**Where the proofs stop.**

- They're about the reckoning above, and not about a real collar.
- They end at the values that the page is given. No claim says what a view draws, or that it passes the right deployment and today's date.
- The rules on harm cover only planning, moving and removing a change. A change that begins today or earlier is recorded whatever it costs, even if most of its days are still to come. So is a correction of a deployment, a collar or a battery.
- Those rules look only at the collar that's edited, and only if it wouldn't last to its release. So safe days after the release can be lost with no question, and an edit of a recovered collar can put its battery's next deployment at risk.
- The beacon's dates are proved from the latest reading, or from the charge that a collar goes out with if that's later. The worst case pauses at the reserve for the rest of that day, so a battery that ran past its reserve on the ground in an earlier deployment could hold up to a day of beacon less than it says, until it's read again.
- A forecast has only the history that's in the book. Deleting a deployment, or correcting one, rewrites it. A reading stays with its battery even then. Only the readings of the deployment's own days are asked about, so one from before its start, or from the day after its recovery, is left behind with no question. An edit that only alters those days asks nothing, since the battery's readings all still count.
- Undo, a restored backup and the sample replace the whole book, and a new deployment or battery comes with whatever changes or readings it's given, so no claim covers those. Of them, only an Undo or a Redo that removes one change is checked for harm.
- A claim says nothing about a call that panics or runs out of memory. Tests try the highest and lowest figures over the longest deployment.

**Checked at run time.** A saved book or a backup is checked as it's read, for consistency and for each figure's range, and a backup for readings after today. So is each entry in a form, for its range.

**Only tested,** mostly against answers worked out by hand:

- the ledger's lines, that they add up with the readings' line, and how the budget splits between standby, fixes and transmissions
- how pasted lines are read, that a good paste saves each in turn, and what's then reported
- which reading the list gives as the latest, and that a battery's own screen checks its readings against its whole history
- that a step of Pace moves to the next interval on the ladder, and so that the offers try every pace on it. A schedule made by hand may fit in a few more fixes than an offer does
- when "Record and transmit less often" is offered beside the others, and which reason is given when nothing is
- which changes an offer or a trial is said to override, and which are never in force, which are compared with a plain search
- that the planner keeps a new change within its limits and names its days, that a recovery can't be after today, and when a collar is said to be past its last safe day
- that a card's heading agrees with its count of positions, or names the schedule being tried
- when a collar, a battery or a schedule can be saved, such as that a serial is used once
- that the page puts the question on a removal and waits for the yes, and that Undo and Redo do, which is tried on generated plans
- that the page puts the question on a harmful move
- how a chart draws its two cases and reads them off, and what it calls each stretch of days
- that the page puts the question on another battery, and waits for the yes
- that a form doesn't wipe another tab's change, and that a battery's history or a reading isn't deleted without a yes
- all that the page shows and does: figures, drawings, forms, saving, Undo, backups, two tabs, the keyboard, a phone's width and large books

As a check on the claims themselves, the list is compared with a plain reckoning of generated books, offers with a plain search on generated plans, the gaps with a whole forecast from each earlier reading, the days that a move plans with a walk through the calendar, and a day's fixes with a plain model.

## The code

The rules are in files with no vars or views: `season`, `schedule` and `program` say when fixes are taken; `change_days` has the limits on a change's days; `hardware`, `drain`, `life` and `mission` run a battery down; `forecast`, `fit`, `ledger`, `report`, `pace`, `remainder`, `advice`, `heading`, `harm`, `moving` and `plot` draw conclusions; `book` is the register, and its part `history` looks up a battery's past; `undoing` checks what Undo would remove; and `paste` reads many readings into it. `proofs/history` shows that a forecast has its battery's whole history. `proofs/advice` has the lemmas that show that something is offered, and `proofs/forecast` follows a real collar to its beacon's last day. `store` saves it, `consent` asks for a yes if it wants one, and `app` is the page's frame.

The page uses Stet's look, data_table, undo, uploads, icons, dialog, menus, toasts, tooltips and shortcuts. It leaves these:

- tabs, since the four screens are links, which Back and bookmarks follow
- combobox, since a native select finds a serial by typing, and gives a phone its own picker
- range_slider, since low and high costs are copied from a data sheet to three places
- data_table's clipboard_text, since pasted readings may have commas between them as well as tabs
- sortable, since the order of a schedule's periods makes no difference
- zoomable, since the chart always fits its width, and the pointer or the arrow keys read off each day
