// What the book says of a battery's history: which collars it has been in, and when.
part of book

// The battery that was in a collar on a day, if the collar was out.
pub fn Book.battery_in(self, collar_id: Int, day: Int) -> Int? {
  claim every _, it in @deployments {
    if it.collar_id == collar_id and it.is_out_on(day) { result == it.battery_id }
  }

  claim if result is not none {
    any _, it in @deployments { it.collar_id == collar_id and it.is_out_on(day) }
  }

  for _, it in @deployments {
    if it.collar_id == collar_id and it.is_out_on(day) { return it.battery_id }
  }

  none
}

// Whether these are all the times that a battery went out before `day`, each with its own collar,
// and no others.
pub spec fn Book.are_outings_before(self, outings: [Outing], battery_id: Int, day: Int) -> Bool {
  (every _, it in @deployments {
    if it.battery_id == battery_id and it.start.day_number() < day {
      any outing in outings { outing.deployment == it }
    }
  })
    and every outing in outings {
      it = outing.deployment
      it.battery_id == battery_id
        and it.start.day_number() < day
        and @collars.get(it.collar_id) == outing.collar
        and any _, saved in @deployments { saved == it }
    }
}

fn Book.outings_before(self, battery_id: Int, day: Int) -> List<Outing> {
  claim @are_outings_before(result, battery_id, day)

  var outings = List<Outing>()
  for _, deployment in @deployments {
    if deployment.battery_id != battery_id or deployment.start.day_number() >= day { continue }
    collar = @collars.get(deployment.collar_id) else panic("a deployment's collar is in the book")
    outings.push(Outing { collar, deployment })
  }

  outings
}

pub fn Book.life_before(self, battery_id: Int, day: Int) -> Life? {
  claim result?.battery == @batteries.get(battery_id)
  claim if result is some(life) { @are_outings_before(life.outings, battery_id, day) }

  Life { battery: try @batteries.get(battery_id), outings: @outings_before(battery_id, day) }
}

// A battery's readings, each checked against all that the battery had been through by then.
pub fn Book.readings_of(self, battery_id: Int) -> List<Checked> {
  latest = @batteries.get(battery_id)?.readings.last() else return []
  fit.checked(@life_before(battery_id, latest.day()) else panic("the battery is in the book"))
}

pub fn Book.mission(self, id: Int) -> Mission? {
  claim result?.deployment == @deployments.get(id)
  claim if result is some(it) {
    @collars.get(it.deployment.collar_id) == it.collar
      and @batteries.get(it.deployment.battery_id) == it.battery
      and @are_outings_before(it.earlier, it.deployment.battery_id, it.start())
  }

  deployment = try @deployments.get(id)
  Mission {
    battery: try @batteries.get(deployment.battery_id),
    earlier: @outings_before(deployment.battery_id, deployment.start.day_number()),
    collar: try @collars.get(deployment.collar_id),
    deployment,
  }
}

// Whether a mission's battery doesn't go out again before `end`.
pub spec fn Book.has_no_outing_after(self, mission: Mission, end: Int) -> Bool {
  every _, it in @deployments {
    it.battery_id != mission.deployment.battery_id
      or not (mission.start() < it.start.day_number() < end)
  }
}

// The day that a mission's battery next goes out, which is where the mission's history of it ends.
pub fn Book.next_outing_after(self, mission: Mission) -> Day? {
  claim @has_no_outing_after(mission, result else Int.max_value())
  claim if result is some(day) { not @has_no_outing_after(mission, day + 1) }

  var next: Day? = none
  for _, it in @deployments {
    start: Day = it.start.day_number()
    if it.battery_id == mission.deployment.battery_id and start > mission.start() {
      next = min(start, next else start)
    }
  }

  next
}
