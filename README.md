# Collar Battery Book

Wildlife researchers often ask a collar maker whether a tracking collar could record positions more often, and still be recovered. This web page answers that. A technician keeps a book of collars, batteries, schedules and deployments in it. The page works out what each battery has left, flags the collars that may die too soon, and offers schedules that would last.

## What the words mean

- A **fix** is one position that a collar records. The collar transmits its fixes in **batches**, and both use up charge, which is counted in mAh.
- A **schedule** says when fixes are taken. It's made of **periods**, each of which has a season, hours of the day and an interval.
- A **deployment** is one collar's time on one animal, with one battery. A **change** puts the collar on another schedule for some of its days. While one is only being tried out, it's a **trial**.
- The **release** is the day that the collar is due to drop off. Its radio **beacon** then helps people to find it, and it's **still out** until it's marked as **recovered**.
- The **reserve** is the charge that's kept to run the beacon during that search. A collar **runs out** when only the reserve is left.
- Nobody knows a collar's costs exactly, so each has a low and a high figure. The **worst case** takes the lowest capacity and every highest cost, and gives the **early** dates. The **best case** takes the opposite, and gives the **late** ones.
- The **last safe day** is the day before the collar runs out in the worst case. A collar **lasts** if that's no earlier than its release.
- What's **to spare** is the charge above the reserve once every day up to the release is paid for.
- A **reading** is a battery's charge on some day, as it was reported or measured.

## Running it

The page has no server, and keeps the book in your browser. It's written in Stet. **Stet's pages are experimental,** and this one has only been tried in Chromium.

    stet run --watch    # serves it at http://127.0.0.1:8080, with Node 22.15 or later
    stet test           # runs the tests
    stet prove          # proves the claims
    stet release        # writes site/dist, which works from any folder of a static host

### Could this collar record more often?

A first visit shows a sample book with made-up figures. Its dates are counted from today, so this example gives the same answers on any day. If your browser already has a book, use a private window.

1. Run `stet run --watch`, and open http://127.0.0.1:8080. The list has every deployment, and those that may die before their release are at the top.
2. Click **Lynx L31** to see its dates, a chart of its charge, and a ledger of where that goes. It takes a fix every 4 hours, and its last safe day is "259 days after release".
3. Find the planner, which is headed "Could it record more often?", and move **Pace** four steps toward "More often". That's a fix every hour from tomorrow. The planner says "Yes, that would last." and "6,120 more positions planned.", and the last safe day would be "4 days after release".
4. Move Pace one more step, to a fix every 40 minutes. The planner says "No, that might not last.", and won't record it. Gentler schedules that would last appear under the chart.
5. Move Pace back a step, and click **Record this change**. The collar's last safe day is now "4 days after release". **Undo** takes the change back.

The planner can also start from another schedule, or keep a change to a few days.

To keep your own book, click **Start my own**, which clears the sample. If you've already changed the sample, choose **Start an empty book** from the book menu. Then add to **Collars**, **Batteries** and **Schedules**, and put one of each together under **Deployments**.

## What's proved and what's only tested

Stet's compiler proves these for every input:

- The dates follow from the figures in the book and from the battery's whole history, and a collar that may die before its release is flagged.
- A forecast never spends the reserve on positions, and a new change that begins after today can't stop a collar from lasting.
- A change alters nothing before its first day, and a fix that's planned twice for one minute is counted once.
- Every schedule that's offered would last.
- No collar or battery is in two deployments on one day.

All that the page shows and does is only tested. That covers its figures, drawings, forms and questions, and also saving, Undo, backups, two tabs, the keyboard, a phone's width and large books. The proofs are about the book's reckoning, and say nothing of whether the figures are true of a real collar.

## The rules

Each group of rules ends with what's proved of it, and in which files of site/src.

### What a day costs

- A battery starts with its usable share of its rating, which is the only allowance for cold. It's followed a day at a time from its making, on the shelf and through every collar that it's been in. Each day it leaks a 365th of its yearly loss, which is a fixed share of its rating.
- A working day costs that leak, standby, its fixes and their share of a transmission. The technician enters the cost of a full transmission, which is charged the same whatever it carries, up to 24 fixes.
- After its release, a collar may have dropped off or may still be at work. Until it's recovered, each day is charged for its schedule or its beacon: whichever costs more in the worst case, and whichever costs less in the best.
- The reserve runs the beacon, at its highest cost, for the days allowed to find the collar. The maker's collars stop their positions and run the beacon once only the reserve is left, and the forecast relies on that.
- A collar has one set of costs, which apply to its past deployments too. Editing them, as after a refit, alters what each of its batteries is reckoned to have given, and so the dates of any that's now in another collar.
- In its season, a period plans the minutes that are reached by stepping from its start to its end. A minute that several periods plan is one fix.
- A period whose hours run through midnight takes both its early and its late fixes on each day of its season. So it takes fixes on the morning of the first day, and none on the morning after the last.
- Charge is worked out in whole microamp-hours, with each day's leak and transmissions rounded up in the worst case and down in the best. It's shown to the nearest mAh, so a column may seem to be out by 1 or 2.

**Proved** (season, schedule, hardware, drain, life, mission, history, proofs/history). A day has these fixes and these costs, and is charged for whichever deployment had the battery, with that one's collar, or else for the shelf. That holds in a forecast up to the recovery, and for what a battery has left today. Repeating a period adds no fix, and adding one loses none. Rounding never undercharges a working day in the worst case, or overcharges one in the best. A day that takes any position ends with the whole reserve, unless a reading for that midnight says less.

### Dates and flags

- The early and late dates are bounds on the figures entered, and not probabilities. Forecasts stop five years after the release, or after today if that's later.
- A reading can lift a case that had run out, so each date is the first day from which the charge stays down to the reserve, or to nothing. A day is **safe** if it ends with more than the reserve in the worst case, or if a later reading's low figure is above the reserve.
- Until its release or recovery, a collar that doesn't last is flagged as **at risk**, or as **won't last** if it runs out by its release even in the best case. After its release it's never flagged, even once its last safe day has gone by. Flagged collars come first in the list.
- If a collar is still out and its last safe day is before today, the top of its screen says how many days ago that was, or that it had none, and to recover it as soon as possible. Nothing else is suggested, since no change can then make it last.
- What's to spare is reckoned from the start, or from the last reading taken by the end of the release day, which includes one that's dated the day after. The ledger has one line for all that the readings up to then added or took off, and the budget bar's battery grows or shrinks by as much.
- A recovered collar's chart runs a little past the recovery, while its battery is on the shelf, and ends if that goes out again.

**Proved** (life, mission, forecast, proofs/forecast, report, ledger, plot). The dates, the flags and what's to spare are as given here, and early is never after late. The list has every deployment once, with its own flag, dates and charge, and has flagged collars first. A collar that lasts can pay for every fix from its latest reading on. Once the last safe day has gone by, no change that begins after today makes it last. A chart has the battery where it really was on each day, and its two cases are what Batteries would give. With no readings, the budget bar's parts total the charge when new, less what's to spare.

It's also proved that the beacon still sounds at the end of every day before the early date, and is silent by the end of the late one, whenever the collar drops off from its release on. That takes each day's draw to be within its figures. It also takes the charge to have been within the latest reading or, with none since the collar went out, between the two cases as it went out, as it is after only shelf time since a true reading.

**Only tested** are the ledger's lines, that they add up with the readings' line, how the budget splits between standby, fixes and transmissions, how a chart draws, reads off and labels its days, and when a collar is said to be past its last safe day.

### Readings

- A reading is for the midnight that begins its day. At that midnight the worst case becomes its low figure and the best its high one, in that deployment and in later ones.
- It's the charge that's **usable in the field**, and the usable share isn't applied to it again. So one taken on a warm bench has to be reduced for the cold before it's entered.
- Its figures are whole mAh from 0 to the rating, and its day is from the battery's making up to today. Neither an edit of the battery nor a restored backup can put one outside those ranges. A second for a day replaces the first. If the device's clock is put back, a saved reading still counts, and no offer begins before it.
- A reading **doesn't fit** if its high figure is 1 mAh or more below the worst case, or its low figure that far above the best, as reckoned from new or from any one earlier reading. It still counts, and is marked with the widest gap and where that's reckoned from. If it's both too low and too high by as much, it's called too low. While it's the battery's latest, a deployment that's still out warns that its dates may be wrong, and is marked in the list.
- Readings are added, seen and removed under Batteries, and on a deployment's screen, which has all of its battery's. The list gives the day of each collar's latest or, for a recovered collar, of the latest by the time that it came back.
- **Paste readings**, on Deployments, takes one to a line, as in `C-1, 2027-05-20, 4000, 4200`, with commas or tabs between and figures in plain digits. Each goes to the battery that was in that collar on that day. Of two for one battery and day, the later wins and they count as one. If any line is bad, nothing is saved, and each is given by its number, counting blank lines.
- Readings never move, since the book can't know which battery one came from. So an edit that gives a deployment **another battery** needs a yes if the old one has readings on the days that the deployment had before the edit, from its start to any recovery, with both ends. The question says how many there are, which battery keeps them, and that they'll no longer count for this collar. Any that were the new battery's have to be entered for it, and removed from the old one, by hand.

**Proved** (hardware, life, fit, report, book, paste). A reading sets the two cases at its midnight. No earlier charge depends on it, and no later charge depends on what came before it. It's saved exactly when it's in range, and saving or removing it alters no other. No other edit alters a battery's readings, or puts one out of range. Given a battery's history, the marks, their gaps and the warning are exactly as above. A refused paste alters nothing, and an accepted line names the right battery. Only a correction of a deployment alters its battery, and it needs a yes, to just those readings, exactly as above.

**Only tested** are how pasted lines are read, that a good paste saves each in turn and what it then reports, which reading the list gives as the latest, and that a battery's own screen checks its readings against its whole history.

### Changes

- A change takes effect at the midnight that begins its first day. A day has the schedule of the last change entered that covers it, or else the one that the collar went out with. Editing or deleting a schedule in the book alters no deployment.
- A change's first day is from the start to the release, or to the recovery if that's sooner. Any last day is from the first up to 2099. Other days can't be saved, and the form says why.
- In the **planner**, the first day is tomorrow unless someone chooses it, even on a page that's been left open. The answer names its first day, and its last or that it has none. A half-typed last day is answered as none, and can't be recorded. **Reset** empties it, and puts the other controls back.
- Each change under **Schedules on this collar** can be removed, or have its days **moved**, whether it's to come, under way or over, and on a recovered collar too. A moved change keeps its schedule and its place in the order, and the days that it gives up go back to what they'd have had without it.
- The form for a move gives the difference in positions, and the new last safe day unless the collar is recovered. A half-typed day can't be saved, and the form says why. It says that a move **corrects the record** if a day up to today, on which the collar was out, would get another schedule.

**Proved** (program, mission, moving, book). Each day has the schedule given here. The charge up to a change's first day is what it would be without the change, and a day outside the change costs what it did. A move alters one change's days and nothing else, is refused outside the limits, and corrects the record exactly as above. If it doesn't, no charge up to the end of today alters.

**Only tested** is that the planner keeps a new change within the limits, and names its days.

### Harm

An edit **harms** a collar that's still out if the collar then wouldn't last, and would be worse off. It's worse off if it has an earlier last safe day, or less to spare in the worst case. Harm is weighed for three edits:

- **A new change** that begins after today is refused if it does harm. One that begins today or earlier is a record of what happened, and is accepted whatever it costs, even if most of its days are still to come.
- **A removal** that does harm needs a yes. It isn't refused, since the change may have been entered by mistake.
- **A move** that does harm is refused if the days that it plans are to blame, which is when the collar is worse off than with the same move less those days. Otherwise it needs a yes. A move plans all the days that it gains, except that if it corrects the record, a run of gained days that begins today or earlier is a record of what happened. So a burst that's under way can't be stretched into the reserve, but a quiet spell can be ended early, and a burst can be found to have run longer than was recorded.

The question gives the last safe day before and after the edit or, if those are the same, the amounts to spare. A new deployment isn't weighed, and nor is a correction of a deployment, its opening schedule, a collar or a battery. The collar is simply flagged afterward if it needs to be.

**Proved** (harm, moving, book). The book takes, refuses or wants a yes for these three edits exactly as above, and a yes only counts for those very figures. A harmful move that adds no day is never refused, and one that only adds days and doesn't correct the record always is. After a planned change, or a removal or a move that does no harm, every day up to the release that was safe still is. Whatever is said yes to, the days that a move plans never cost such a day.

### Offers

- A collar or a trial that wouldn't last is offered **gentler schedules**, and a collar with nothing being tried may also be offered an earlier release. One that would last is offered the **quickest pace**. Pace and the offers step through a ladder of 17 intervals, from 1 minute to 24 hours.
- A gentler offer is a version of the schedule on its first day, with the same seasons and hours. On no day up to the release does it take more fixes than the collar was set to, counting all its changes and any schedule that's being tried. One headed "Keep every fix" takes just as many.
- It's one unbroken change, within the days that were asked for, so a collar that's short on both sides of a quieter schedule may get none. It may end early, on the day before the collar's schedule changes, unless that would change nothing. Its card then gives its last day.
- Of each kind, the offer with the most fixes is shown, and of equals the one that ends soonest. If nothing is offered, the page says whether even the slowest pace wouldn't last, or would take more fixes than are planned on some days.
- The quickest pace quickens the schedule on its first day, for all the days asked for, whatever else is planned. So it replaces a planned burst, and can take fewer positions in all.
- A card counts positions against what's recorded, and is headed "Record more often" only if it adds some. If a heading only holds of a schedule that's being tried, it says so, as in "Record less often than Burst, the schedule being tried". A heading that begins "Stay on" or "Use" names a schedule, and says nothing of the count.
- A card, like the planner, names each change that it would override, apart from one that's already under way on its first day.

**Proved** (advice, proofs/advice, remainder, pace, forecast). Every offer lasts, and so does a release that's brought forward to a safe day. An offer keeps to the seasons, hours, days and fixes given here, and is the best of the versions of its kind that are tried. The quickest pace takes more fixes than the schedule that it quickens, and is left out only if no pace that's tried both does so and lasts. There's a gentler offer if any version would last and take no more fixes, with any intervals and any batch, for all the days asked for or until the collar's schedule changes. An early end doesn't count there if the collar is already set to be as slow and as batched as it can be until then.

**Only tested** are that a step of Pace is one step of the ladder, and so that the offers try every pace on it, when "Record and transmit less often" is offered beside the others, the reason that's given when nothing is, the headings, and which changes are said to be overridden or never in force. A schedule made by hand may fit in a few more fixes than an offer does.

### The book

- A collar or a battery can't be booked for another deployment until it's marked as recovered. A deployment can't begin before its battery was made, its release and recovery can't be before its start, and its recovery can't be after today.
- Dates run from 1990 to 2099. A form isn't saved while a number or a date is out of range or has too many decimal places, and it says what that field takes.
- The page asks before it removes a reading, or deletes a battery that has any. It also asks before it deletes a deployment or a change, if that has begun, since its days are then taken out of the battery's history. A no to any question saves nothing, and leaves an open form as it was filled in.
- **Undo** goes back 50 edits, until a reload or an edit in another tab. A paste or a move is one edit. Undo and Redo ask only if they'd remove a change, and that would do harm.
- The keys for Undo and Redo, unlike the buttons, do nothing while a schedule or an offer is being tried, wherever the focus is. They work again once it's recorded or reset, or is otherwise gone from the screen. Choosing only a first or last day isn't yet a trial.
- A form isn't saved if another tab has changed its record since it was opened.
- The book menu downloads and restores backups. If the saved book can't be read, its backup is the text as it was saved.

**Proved** (book, deployment). No collar or battery is in two deployments on one day, and each deployment has a collar, and a battery that had been made. Each edit of a deployment alters only what it says, and nothing if it's refused. One is refused only if its record has gone, a change that it names is no longer as it was, or a rule above forbids it. Only recording, moving or removing a change alters a deployment's changes. Saving or deleting a collar, a battery or a schedule alters no other record.

**Checked at run time** are each entry in a form, for its range, and a saved book or a backup as it's read, for consistency and for each figure's range. A backup is also checked for readings after today.

**Only tested** are when a collar, a battery or a schedule can be saved, such as that a serial is used once, that a recovery can't be after today, that a form doesn't wipe another tab's change, and that the page, Undo and Redo put each question and wait for the yes.

## Known limits

- Hours from 00:00 to 00:00 are one fix a day, and not all day.
- A pasted line whose only figure is `5,400` is read as 5 to 400 mAh.
- A ledger of over 25 rows prints without its total.
- With storage full, a change can be called saved, and be gone after a reload. A browser that's killed can also lose the last minute's saves.
- Drafts aren't kept. Escape, Back or a reload drops a form that's half filled.
- The sample's notice goes at the first edit, and nothing then marks its collars as made up.
- Harm is weighed only for the collar that's edited, and only if it wouldn't last. So safe days after the release can be lost with no question, and an edit of a recovered collar can put its battery's next deployment at risk.
- A forecast has only the history that's in the book, and deleting or correcting a deployment rewrites that. When a deployment gets another battery, a reading from before its start or from the day after its recovery is left behind with no question. An edit of its days alone asks nothing, since the battery's readings all still count.
- The worst case pauses at the reserve for the rest of that day. So a battery that ran past its reserve on the ground in an earlier deployment could hold up to a day of beacon less than the page says, until it's read again.

## Where the proofs stop

- They end at the values that the page is given. No claim says what a view draws, or that it passes the right deployment and today's date.
- Undo, a restored backup and the sample replace the whole book, and a new deployment or battery comes with whatever changes or readings it's given, so no claim about edits covers those.
- A claim says nothing about a call that panics or runs out of memory. Tests try the highest and lowest figures over the longest deployment.

Most tests have answers that were worked out by hand. As a check on the claims themselves, generated cases are also compared with plain models: the list with a plain reckoning, offers and overridden changes with a plain search, the gaps with a whole forecast from each earlier reading, the days that a move plans with a walk through the calendar, and a day's fixes with a plain count.

## The code

The code is in site/src. The rules are in files with no vars or views.

| Files | What they do |
|-|-|
| `season`, `schedule`, `program`, `deployment` | say when fixes are taken |
| `change_days` | has the limits on a change's days, and reads them from a form |
| `hardware`, `drain`, `life`, `mission` | run a battery down |
| `forecast`, `fit`, `ledger`, `report`, `plot` | draw conclusions |
| `harm`, `moving`, `undoing` | decide what does harm, and weigh a move and an Undo by it |
| `trial`, `pace`, `remainder`, `advice`, `heading` | try schedules, find offers and choose their headings |
| `book`, `history`, `paste` | edit the register, look up a battery's past, and read many readings in |
| `proofs/advice`, `proofs/forecast`, `proofs/history` | have the longer proofs |

`store` saves the book, `consent` asks for a yes when the book wants one, `words` puts figures into words, and `app` is the page's frame. The tests share their helpers through examples.tests, plans.tests and visits.tests.

The page uses Stet's look, data_table, undo, uploads, icons, dialog, menus, toasts, tooltips and shortcuts. It leaves these:

- tabs, since the four screens are links, which Back and bookmarks follow
- combobox, since a native select finds a serial by typing, and gives a phone its own picker
- range_slider, since low and high costs are copied from a data sheet to three places
- data_table's clipboard_text, since pasted readings may have commas between them as well as tabs
- sortable, since the order of a schedule's periods makes no difference
- zoomable, since the chart always fits its width, and the pointer or the arrow keys read off each day
