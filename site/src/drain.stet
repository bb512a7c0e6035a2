// How a battery runs down, a day at a time. All charge is in microamp-hours.

// The limit is far above anything that the figures for a collar or a battery can add up to.
pub type Charge = Int where 0 <= it <= 1_000_000_000_000

// What one day asks of a battery. `upkeep` is drawn whatever the schedule says. Once only the
// `reserve` is left, the collar stops work, and draws `beacon` a day until it's flat.
pub data Load {
  upkeep: Charge,
  fixes: Charge = 0,
  transmissions: Charge = 0,
  beacon: Charge = 0,
  reserve: Charge = 0,
}

// What the battery gives in answer. `positions` is for fixes and their transmission.
pub data Spent { upkeep: Charge = 0, positions: Charge = 0, beacon: Charge = 0 }

pub fn Load.demand(self) -> Int { @upkeep + @fixes + @transmissions }

pub fn spend(charge: Charge, load: Load) -> Spent {
  spec total = result.upkeep + result.positions + result.beacon
  claim total <= charge

  // Nothing but the beacon ever draws on the reserve.
  claim if result.positions > 0 or result.upkeep > 0 { charge - total >= load.reserve }

  // No position is given up while it can be paid for.
  claim if charge - load.demand() >= load.reserve {
    result.positions == load.fixes + load.transmissions
  }

  if charge <= load.reserve { return Spent { beacon: min(charge, load.beacon) } }

  spare = charge - load.reserve
  upkeep = min(spare, load.upkeep)
  Spent { upkeep, positions: min(spare - upkeep, load.fixes + load.transmissions) }
}

pub fn left_after(charge: Charge, load: Load) -> Charge {
  claim result
    == if charge > load.reserve {
      max(load.reserve, charge - load.demand())
    } else {
      max(0, charge - load.beacon)
    }

  spent = spend(charge, load)
  charge - spent.upkeep - spent.positions - spent.beacon
}

pub fn Load.is_no_heavier_than(self, other: Load) -> Bool {
  @demand() <= other.demand() and @beacon <= other.beacon and @reserve == other.reserve
}

// More charge and a lighter day never leave less.
pub proof fn lighter_day_leaves_more(more: Charge, less: Charge, light: Load, heavy: Load) {
  require more >= less, light.is_no_heavier_than(heavy)
  claim left_after(more, light) >= left_after(less, heavy)
}
