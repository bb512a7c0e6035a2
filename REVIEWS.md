# Reviews

## 2027-01-09, at dcde3fd

One small bug was found, and none in moving a change's days.

**Tried,** on the built page in Chromium:

- 522 random moves, on books with overlapping and seasonal changes, readings and recoveries, against a separate model written from README.md's rules. The form's answer, whether it saved, asked or refused, the saved book, the four dates, what's to spare and Undo all agreed.
- Half-typed and impossible dates by keyboard, double clicks, Ctrl+Z in a form, Back during a question, a phone's width, German and Persian browsers in another time zone, and a page left open past midnight.
- Emptying the book and restoring it, a backup and a saved book cut short, full storage, and a killed browser.
- 300 collars, each with 52 readings and 12 to 48 changes. Nothing took over 2.5 seconds.

Two tabs at once were left to the project's tests.

Below, "the bear" is the one in the ticket on moving days: on Hourly from Feb 9, 2027, with its release on Jul 1, and today is Mar 1. Dates are in 2027 unless they say otherwise.

### Bug

**1. A recovered collar's chart says that its battery is on the shelf while it's out in another collar, and gives too much charge.**

- **Input.** Give the bear a battery rated at 19,000 mAh, a fix every 24 h, and a release and a recovery on Feb 1, 2029. Put that battery in another collar with the same costs, on a lynx on Hourly, from Feb 2, 2029. On Mar 15, 2029, open the bear and give its chart the focus.
- **Right answer.** 5,929 to 13,600 mAh for that day, as the lynx's chart and Batteries both say, or else no figure. README.md says that a battery is followed "through every collar that it's been in".
- **What it did.** It read "Mar 15, 2029 7,077 to 14,215 mAh", and labeled the days after the recovery "On the shelf". The lynx's own dates and flag aren't affected.

### For the owner to decide

Each of these was seen, and could hurt a user, but none breaks a rule in README.md. The likeliest to lose a collar come first.

1. **Correcting a deployment's battery drops the readings that its collar sent.** On May 20, paste `C-1, 2027-05-20, 1000, 2700`, and the bear is at risk, with a last safe day of Jun 11. Edit it to have another battery like the first. It now "will last", to Aug 4, and the reading stays with a battery that was never in the collar. The form shows the new flag, but says nothing of the reading.
2. **The reserve can be planned away by starting today.** Burst from Mar 2 with no last day is refused. From Mar 1 it's recorded with no question, though all but one of its days are still to come, and the last safe day goes from Aug 4 to Apr 15. Likewise, a Burst for May 1 to May 10 can't be stretched to Jul 1 on May 10, but on May 11 it only needs a yes. A collar that hasn't gone out yet can also be given any opening schedule. Each is shown as at risk.
3. **Correcting a recovered collar can put another at risk, with no word of it.** The bear had Burst for Feb 15 to Feb 16, and was released and recovered on Mar 20. Its battery is on a lynx, on Hourly from Apr 1 to Jul 20. On Apr 10, move the Burst's last day to Mar 10. The form says only that there are 1,584 more positions and that this corrects the record. The lynx goes from "Will last", Aug 10, to "At risk", Jun 18.
4. **A collar that's past its release and its last safe day isn't flagged in the list.** On Aug 20, the bear is 16 days past its last safe day. Its row says "Due back" and "34 days after release", below a collar that's safe until January. It's the "Nearest last safe day" above the list, but only one collar can be.
5. **Undo doesn't say what it took back, and doesn't ask about a reading or a move.** Add a reading of 1,000 to 1,100, and one Undo turns "Won't last" into "Will last". Undoing the ticket's case 5 turns "Will last" into "At risk". Both say only "Undid the last change."
6. **Hours from 00:00 to 00:00 are one fix a day.** Someone who means all day, every 60 minutes, is charged for 1 fix and not 24. The picture and the card show it, as "once at 00:00".
7. **A pasted line with one figure can be read as two.** With tabs between `C-1`, `2027-02-20` and `5,400`, as from three columns of a spreadsheet, it's saved as 5 to 400 mAh. It's reported as not fitting.
8. **"Saved" doesn't always last.** A move was gone after the browser was killed 2 seconds later. With storage full, a reading gets both "Saved the reading" and "Your changes couldn't be saved on this device", and is gone after a reload. A backup taken before the reload has it.
9. **The sample can pass for real records.** Add one schedule on a first visit, and the notice goes, while the seven made-up deployments stay.
10. **A collar with a quiet spell may be offered no gentler schedule.** With its release on Mar 1, 2028, and no fixes in June, the bear is offered only a release 186 days early. A slower pace from July would have to be found by hand.
11. **A long ledger prints without its total.** With 14 short changes, the print layout has rows 1 to 25 of 33, and leaves out the reserve and what's to spare.

## 2027-01-09, again, at 32d1a17

This one looked where the first didn't. Two small bugs were found, both in what the planner shows, and no wrong date or figure.

**Tried,** on the built page in Chromium:

- 558 random books, with seasons, hours through midnight, reused batteries and readings, against a separate model written for this review. The dates, the ledger's totals, the marks on readings and what Batteries says is left all agreed. So did 478 trials in the planner, and 802 offers, each of which was tried, recorded and undone.
- Two tabs: forms open in both, a frozen tab, and one brought back by Back. No work was lost.
- Figures with commas, spaces and exponents in English, German and French browsers, mistyped years, 16 odd pastes, removing a schedule's periods, sorting by each column, 50 Undos, and blocked storage.
- Backups with no readings field, with a byte order mark, empty, of random bytes, and edited by hand.
- A paste of 73,000 daily readings for 100 collars, which took 3 seconds. The slowest screen took 13 seconds to open, for 45 years on a schedule of 105 periods with 72 changes.

"The bear" is as above.

### Bugs

**1. An offer is headed "Record less often" when it would record four times as often.**

- **Input.** In the sample, open Lynx L31, which takes a fix every 4 h, and move Pace five steps toward "More often".
- **Right answer.** A heading that agrees with the card's count of positions, as README.md says that it does. With Pace at three steps, the very same offer is headed "Record more often".
- **What it did.** The card read "Record less often", "Every 1 h, in batches of 6" and "6,120 more positions". That's less often only than the pace being tried. Likewise, start the bear from Burst, and "Record and transmit less often" has 2,928 more positions. Recording it brings the last safe day from Aug 4 to Jul 17. The counts and dates are right, and the collar still lasts.

**2. Reset doesn't clear a half-typed last day.**

- **Input.** In the bear's planner, start from Slow, type a last day of May 10 with no year, and click Reset. Start from Slow again, and click "Record this change".
- **Right answer.** Reset empties the last day, as it does a whole one, and Slow is recorded from Mar 2.
- **What it did.** The field kept "05/10/yyyy", and the browser refused the form with "Please enter a valid value". Nothing was recorded.

### For the owner to decide

These too were seen, break no rule in README.md, and have the likeliest to lose a collar first.

1. **A reading on the bench wipes out the allowance for cold.** Have the bear go out on Mar 10 until Sep 15, and it's at risk, with a last safe day of Sep 1. Add a reading for today of 7,100 to 7,200, as a warm battery might give. It "Fits", and the bear "will last", to Oct 21, since the 80% that's usable in the field no longer counts. The form doesn't say whether to enter the whole charge or the usable part.
2. **Ctrl+Z in the planner takes back the book's last change.** Add a reading of 2,000 to 2,100, and the bear won't last. Move Pace a step, and press Ctrl+Z to put it back. Pace stays where it is, the reading goes, and the bear "will last". The page says only "Undid the last change." It's the same from "Start from".
3. **New costs for a collar rewrite its past deployments.** The bear was released and recovered on May 20, and its battery is in another collar, on a lynx on Hourly from Jun 1 to Aug 25. On Jun 10, lower the first collar's high cost of a fix to 0.25, as after a refit. The lynx goes from "At risk", Aug 15, to "Will last", Sep 4. The form doesn't say that it alters the past.
4. **A reading that doesn't fit can pay for a burst.** Burst for May 1 to May 31 is refused. Add a reading of 6,900 to 7,000, which is marked as too high, and the planner says "Yes, that would last" and records it. Only the top of the screen warns. Removing the reading leaves the bear at risk, with a last safe day of May 28, and the question before it doesn't say so.
5. **The collar's form doesn't ask for the cost of a full transmission.** README.md relies on that, but the field says only "One transmission". With its release on Sep 1, the bear is offered "Keep every fix, and transmit less often", in batches of 7 and safe until Sep 6. That holds only if the figure wasn't measured on its batches of 4.
