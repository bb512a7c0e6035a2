import test_tabs { css }
import ./days { date_of }
import ./deployment { Deployment }
import ./examples { between, date, day, steady }
import ./ledger
import ./plans { Kind, Spell, Spells, drawn_mission, start }
import ./program { Change }
import ./trial { overridden }
import ./visits { burst, figures, hourly, open_bear, open_with, wolf_book }

with test_tabs

test "removing a change brings back what it hid, and a double click removes only one" {
  var book = wolf_book("2027-06-09")
  for interval in [120, 90, 240] {
    change = Change { first_day: date("2027-03-02"), schedule: steady(interval) }
    book.change_schedule(3, change, day("2027-03-01"))
  }

  tab = open_with(book, "/?deployment=3")
  expect tab.count(css(".changes .badge")) == 2
  tab.double_click("Remove change 1")
  tab.click("Remove change 2")
  expect tab.texts(css(".changes .list > li")) == [
    "Every 60 From the start, in batches of 4 All year, all day, every 1 h",
    "Every 90 From Mar 2, 2027, in batches of 4 All year, all day, every 90 min",
  ]
  expect figures(tab)[0] == "Oct 1, 2027"
}

test "a change after the release isn't called never in force, since it costs safe days" {
  tab = open_bear("2027-06-09", hourly, [between("2027-06-20", "2027-06-30", burst)])
  expect tab.texts(css(".changes .badge")) == ["After release"] and figures(tab)[0] == "Jul 9, 2027"
  tab.click("Remove change 1")
  expect figures(tab)[0] == "Aug 4, 2027"
}

// The release is on day 29.
type Recovery = Int where 0 <= it < 45

test "what's said of a change agrees with the days that the ledger charges" (
  opening: Kind,
  spells: Spells,
  tried: Spell,
  back_after: Recovery?,
) {
  drawn = drawn_mission(opening, spells, 10_000)
  recovered = back_after.map(days => date_of(start + days))
  mission = Mission { ..drawn, deployment: Deployment { ..drawn.deployment, recovered } }
  deployment = mission.deployment
  out = deployment.start.through(recovered else date_of(start + 90))

  for index in 0..spells.size {
    expect deployment.first_day_of(index, start).map(date_of)
      == out.first_where(it => deployment.program.change_on(it) == index)
  }

  expect mission.planned_fixes() == ledger.lines(mission).sum(line => line.fixes else 0)
  for other in overridden(mission, tried.change(), start) {
    expect deployment.is_out_on(other.first_day)
  }
}
