// Saves an edit that the book may only take with a yes.
import ./book { LeftBehind, Refusal }
import ./harm { Harm }

// Tries `attempt` with what has been `agreed` to. If the book refuses it for want of a yes, this
// asks, and tries again unless the answer is no. A yes only covers what was at stake as the
// question was put, so if another tab has changed that meanwhile, it's put afresh. Any other
// refusal is the caller's to show.
pub fn save<Stake: Copy + Owned, E>(
  attempt: fn(Stake?) fails Refusal | E,
  stake_in: fn(Refusal) -> Stake?,
  ask: fn(Stake) -> Bool,
  agreed: Stake? = none,
) fails Refusal | E {
  var accepted = agreed
  loop {
    attempt(accepted) catch Refusal(refusal) {
      stake = stake_in(refusal) else fail refusal
      if not ask(stake) { return }
      accepted = stake
      continue
    }

    return
  }
}

pub fn harm_in(refusal: Refusal) -> Harm? {
  if refusal is :needs_a_yes(found) { found } else { none }
}

pub fn readings_in(refusal: Refusal) -> LeftBehind? {
  if refusal is :leaves_readings(found) { found } else { none }
}
