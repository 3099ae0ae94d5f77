// What the rules in invariants.stet test about people's and trucks' records.
part of state

import server/saved_state { Tx }

fn people_are_unchanged(before: State, after: State) -> Bool {
  after.members.all_changes(before.members, (_, _, _) => false)
    and after.drivers.all_changes(before.drivers, (_, _, _) => false)
    and after.tokens.all_changes(before.tokens, (_, _, _) => false)
}

// Whether no truck changes, apart from the place and the duty of the one that `tx`'s user drives.
fn only_own_truck_moves(before: State, after: State, tx: Tx) -> Bool {
  after.trucks.all_changes(before.trucks, (_, was, now) => {
    was is some(old_truck)
      and now is some(truck)
      and truck.driver == tx.user_id
      and truck == Truck { ..old_truck, location: truck.location, on_duty: truck.on_duty }
  })
}
