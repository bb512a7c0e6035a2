// Which heading is true of an offer's card.
import ./advice { Offer, Remedy }
import ./mission { Mission }
import ./program { Change }

// A card counts positions against what's recorded, but an offer is made against any trial. So a
// heading that only holds of the trial has to name it.
pub type HoldsOf = record | trial

pub type Slowed = busiest_periods | fixes | fixes_and_transmissions

pub type Heading =
  | stay_on
  | use_for_fewer_days
  | keep_every_fix(HoldsOf)
  | slow(Slowed, HoldsOf)
  | record_more_often
  | use_at_a_quicker_pace

pub fn positions_added(offer: Offer, mission: Mission) -> Int {
  mission.changed(offer.change).planned_fixes() - mission.planned_fixes()
}

pub fn heading_for(offer: Offer, mission: Mission, request: Change, is_trial: Bool) -> Heading {
  schedule = offer.change.schedule
  present = mission.deployment.program.schedule_on(request.first_day)
  added = positions_added(offer, mission)

  // A remedy that tries several paces may settle on the one that was asked about.
  remedy = if schedule == request.schedule { Remedy.same_schedule } else { offer.remedy }
  match remedy {
    :same_schedule => if schedule == present { :stay_on } else { :use_for_fewer_days }
    :bigger_batches => {
      holds_of_record = not is_trial or (added == 0 and schedule.batch > present.batch)
      :keep_every_fix(if holds_of_record { :record } else { :trial })
    }
    :trim_bursts => heading_for_slower(:busiest_periods, added, is_trial)
    :slow_down => heading_for_slower(:fixes, added, is_trial)
    :both => heading_for_slower(:fixes_and_transmissions, added, is_trial)
    // It's quicker than the schedule asked about, but may replace one that's busier still.
    :speed_up => if added > 0 { :record_more_often } else { :use_at_a_quicker_pace }
  }
}

fn heading_for_slower(slowed: Slowed, added: Int, is_trial: Bool) -> Heading {
  if added < 0 { return :slow(slowed, :record) }

  // With no trial, a slower pace that gives up no position has only put its batches in place of
  // smaller ones.
  if is_trial { :slow(slowed, :trial) } else { :keep_every_fix(:record) }
}
