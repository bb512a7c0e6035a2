import ./deployment { Deployment }
import ./examples { date, day, wolf, wolf_until }
import ./sample

fn standing_on(mission: Mission, today: Str) -> Standing { report(1, mission, day(today)).standing }

test "a collar is due back from the day after its release, until it's recovered" {
  mission = wolf_until("2026-09-07")
  expect standing_on(mission, "2026-09-07") == :lasts
  expect standing_on(mission, "2026-09-08") == :due_back

  back = Mission { ..mission, deployment: Deployment { ..wolf, recovered: date("2026-09-08") } }
  expect standing_on(back, "2030-01-01") == :recovered
  expect charge_left(back, day("2030-01-01")).worst == (5640 - 151 * 30) * 1000
}

test "the sample shows every standing, in any season" {
  today = day("2027-01-09") + each(0..12) * 31
  expect reports(sample.book_for(today), today)
      .map(it => (it.mission.deployment.animal[..], it.standing))
    == [
      ("Wolf F12", :falls_short),
      ("Caribou 204", :at_risk),
      ("Wolverine W3", :due_back),
      ("Lynx L31", :lasts),
      ("Moose 88", :lasts),
      ("Grizzly M7", :lasts),
      ("Pen trial", :recovered),
    ]
}
