// How long rides win a broom over.
import ./herd { Broom }
import ./rides { FullGrip, Ride, RideKind }

pub const ticks_per_trust = 10
pub const needed_for_trial = 3
const trial_grip = 3

// `from` is the trust that it takes, and `grip` is what the broom then allows its rider.
pub table Standing | from: Size | grip: FullGrip {
  wild             | 0          | 3
  curious          | 3          | 4
  tame             | 10         | 5
}

pub fn standing(trust: Size) -> Standing {
  Standing.all.last_where(it => it.from <= trust) else panic("every broom starts wild")
}

pub fn full_grip(kind: RideKind, trust: Size) -> FullGrip {
  match kind {
    :ordinary => standing(trust).grip
    :trial => trial_grip
  }
}

// What one rider has built up with one broom.
pub data Bond { trust: Size = 0, longest_ride: Size = 0 }

// Whether the ride's latest tick earned trust.
pub fn is_earned(ride: Ride) -> Bool {
  not ride.has_fallen() and not ride.ticks.is_empty() and ride.ticks.size % ticks_per_trust == 0
}

// Call this once after each tick. Trust is paid as it's earned, so a later fall can't lose it.
pub fn Bond.credit(edit self, ride: Ride) {
  require not ride.ticks.is_empty()

  // Over a ride, this adds up to one trust for every ten ticks that the rider stayed on.
  spec stayed_on = if ride.has_fallen() { ride.ticks.size - 1 } else { ride.ticks.size }
  claim @trust == old @trust + stayed_on / 10 - (ride.ticks.size - 1) / 10
  claim @trust >= old @trust and @longest_ride >= old @longest_ride

  if is_earned(ride) { @trust += 1 }
  if not ride.has_fallen() { @longest_ride = max(@longest_ride, ride.ticks.size) }
}

// One rider's bonds, by the broom's name.
pub data Apprentice { bonds: Map<Text, Bond> = Map() }

pub fn Apprentice.bond(self, broom: Broom) -> Bond { @bonds.get(broom.name) else Bond {} }

pub fn Apprentice.total_trust(self) -> Int { Broom.all.sum(broom => @bond(broom).trust) }

pub fn Apprentice.tamed(self) -> Int {
  Broom.all.count(broom => standing(@bond(broom).trust) is :tame)
}

expect [0, 2, 3, 9, 10, 99].map(trust => standing(trust).grip) == [3, 3, 4, 4, 5, 5]
expect full_grip(:trial, each(3, 10, 99)) == 3
