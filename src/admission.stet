// Whether a newcomer who has given a name gets in.
import addr { Addr }
import shared_state
import ./arrivals { Gate, Refusal }
import ./budget
import ./paddock { Paddock, Present }

pub type Admission = welcome | name_in_use | turned_away(Refusal)

// Nothing here waits, so nobody else can take the name meanwhile.
pub fn admit(name: Str, address: Addr, now: MonotonicTime) -> Admission {
  // A name is accepted exactly when an arrival was spent on it, and one that's in use costs none.
  claim if succeeds { (result == :welcome) == (Gate.spend returned none) }
  claim Gate.spend.calls.size <= 1
  claim if succeeds {
    (result == :name_in_use) == (Paddock.has_guest returned true)
  }

  claim if succeeds {
    after budget.has_room_beside(_) returned true { Gate.spend called }
  }

  claim before Gate.spend(payer, time, _) {
    payer == address
      and time == now
      and last Paddock.has_guest(_, asked) returned false
      and asked == name
  }

  // Old counts are swept before anyone can be refused for lack of room.
  claim before budget.has_room_beside(_) { Gate.sweep(now) called }
  claim before Gate.spend(_, _, _) { Gate.sweep(now) called }

  // A refusal leaves the name free.
  claim before Paddock.enter(_, entered) { entered == name and Gate.spend returned none }
  claim if result == :welcome { Paddock.enter(name: name) returned _ }

  if shared_state.read(Present, here => here.has_guest(name)) { return :name_in_use }

  // This comes first, since it may free the memory that a newcomer needs.
  Gate.sweep(now)
  guests = shared_state.read(Present, here => here.guest_count())
  if not budget.has_room_beside(guests) { return :turned_away(:full) }
  if Gate.spend(address, now, budget.spare()) is some(refusal) { return :turned_away(refusal) }
  shared_state.change(Present, (here, _) => here.enter(name))
  :welcome
}
