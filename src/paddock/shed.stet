// Which brooms are in the shed to hear tricks, while swaps and the ends of rides are being saved.
part of paddock

const trip_ended = tasks.Notify.new()

// A player holds this while a swap or the end of a ride is being saved. `out` is the brooms that
// were away on rides when it began.
pub unique type ShedTrip { name: Text, pub readonly out: List<Broom> } cleanup end_trip(name)

pub fn go_to_shed(name: Str) -> ShedTrip {
  ShedTrip { name, out: shared_state.change(Present, (here, _) => here.enter_shed(name)) }
}

fn end_trip(name: Str) {
  shared_state.change(Present, (here, tx) => here.leave_shed(edit tx, name))
}

// Returns the brooms that are out. One whose rider is in the shed is home, though not yet free.
fn Paddock.enter_shed(edit self, name: Str) -> List<Broom> {
  out = Broom.all.filter(broom => {
    @riders.get(broom)?.name is some(rider)
      and rider != name
      and @guests.at(rider).shed_trip is none
  })

  @guests.at_to_edit(name).shed_trip = out
  out
}

fn Paddock.leave_shed(edit self, edit tx: Tx, name: Str) {
  if edit @guests.get_to_edit(name) is some(guest) { guest.shed_trip = none }
  tx.wake_all(trip_ended)
}

// Waits until a broom that has just been mounted can hear no more tricks. Only the trips that
// began before then can teach it, so later ones don't hold it up. Like a save, it outlasts a
// cancel.
pub fn wait_until_out(broom: Broom) {
  _ = as_cleanup(() => trip_ended.wait_until(forever, () => {
    shared_state.read(
      Present,
      here => not here.guests.any((_, guest) => guest.shed_trip?.has(broom) == false),
    )
  }))
}
