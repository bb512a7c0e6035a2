# Reviews

## 2027-01-09, at dcde3fd

One small bug was found, and none in moving a change's days.

**Tried,** on the built page in Chromium:

- 522 random moves, on books with overlapping and seasonal changes, readings and recoveries, against a separate model written from README.md's rules. The form's answer, whether it saved, asked or refused, the saved book, the four dates, what's to spare and Undo all agreed.
- Half-typed and impossible dates by keyboard, double clicks, Ctrl+Z in a form, Back during a question, a phone's width, German and Persian browsers in another time zone, and a page left open past midnight.
- Emptying the book and restoring it, a backup and a saved book cut short, full storage, and a killed browser.
- 300 collars, each with 52 readings and 12 to 48 changes. Nothing took over 2.5 seconds.

Two tabs at once were left to the project's tests.

Below, "the bear" is the one in the ticket on moving days: on Hourly from Feb 9, 2027, with its release on Jul 1, and today is Mar 1. Dates are in 2027 unless they say otherwise.

### Bug

**1. A recovered collar's chart says that its battery is on the shelf while it's out in another collar, and gives too much charge.**

- **Input.** Give the bear a battery rated at 19,000 mAh, a fix every 24 h, and a release and a recovery on Feb 1, 2029. Put that battery in another collar with the same costs, on a lynx on Hourly, from Feb 2, 2029. On Mar 15, 2029, open the bear and give its chart the focus.
- **Right answer.** 5,929 to 13,600 mAh for that day, as the lynx's chart and Batteries both say, or else no figure. README.md says that a battery is followed "through every collar that it's been in".
- **What it did.** It read "Mar 15, 2029 7,077 to 14,215 mAh", and labeled the days after the recovery "On the shelf". The lynx's own dates and flag aren't affected.

### For the owner to decide

Each of these was seen, and could hurt a user, but none breaks a rule in README.md. The likeliest to lose a collar come first.

1. **Correcting a deployment's battery drops the readings that its collar sent.** On May 20, paste `C-1, 2027-05-20, 1000, 2700`, and the bear is at risk, with a last safe day of Jun 11. Edit it to have another battery like the first. It now "will last", to Aug 4, and the reading stays with a battery that was never in the collar. The form shows the new flag, but says nothing of the reading.
2. **The reserve can be planned away by starting today.** Burst from Mar 2 with no last day is refused. From Mar 1 it's recorded with no question, though all but one of its days are still to come, and the last safe day goes from Aug 4 to Apr 15. Likewise, a Burst for May 1 to May 10 can't be stretched to Jul 1 on May 10, but on May 11 it only needs a yes. A collar that hasn't gone out yet can also be given any opening schedule. Each is shown as at risk.
3. **Correcting a recovered collar can put another at risk, with no word of it.** The bear had Burst for Feb 15 to Feb 16, and was released and recovered on Mar 20. Its battery is on a lynx, on Hourly from Apr 1 to Jul 20. On Apr 10, move the Burst's last day to Mar 10. The form says only that there are 1,584 more positions and that this corrects the record. The lynx goes from "Will last", Aug 10, to "At risk", Jun 18.
4. **A collar that's past its release and its last safe day isn't flagged in the list.** On Aug 20, the bear is 16 days past its last safe day. Its row says "Due back" and "34 days after release", below a collar that's safe until January. It's the "Nearest last safe day" above the list, but only one collar can be.
5. **Undo doesn't say what it took back, and doesn't ask about a reading or a move.** Add a reading of 1,000 to 1,100, and one Undo turns "Won't last" into "Will last". Undoing the ticket's case 5 turns "Will last" into "At risk". Both say only "Undid the last change."
6. **Hours from 00:00 to 00:00 are one fix a day.** Someone who means all day, every 60 minutes, is charged for 1 fix and not 24. The picture and the card show it, as "once at 00:00".
7. **A pasted line with one figure can be read as two.** With tabs between `C-1`, `2027-02-20` and `5,400`, as from three columns of a spreadsheet, it's saved as 5 to 400 mAh. It's reported as not fitting.
8. **"Saved" doesn't always last.** A move was gone after the browser was killed 2 seconds later. With storage full, a reading gets both "Saved the reading" and "Your changes couldn't be saved on this device", and is gone after a reload. A backup taken before the reload has it.
9. **The sample can pass for real records.** Add one schedule on a first visit, and the notice goes, while the seven made-up deployments stay.
10. **A collar with a quiet spell may be offered no gentler schedule.** With its release on Mar 1, 2028, and no fixes in June, the bear is offered only a release 186 days early. A slower pace from July would have to be found by hand.
11. **A long ledger prints without its total.** With 14 short changes, the print layout has rows 1 to 25 of 33, and leaves out the reserve and what's to spare.
