// The rules that run after every change, whichever route made it. If one is broken, nothing is
// saved. state.tests breaks each of them on purpose.
part of state

import server/saved_state { Tx }
import ./access { Role }

pub State is saved_state.Stored {
  fn rules(before: State, after: State, edit tx: Tx) {
    State { members } = after  // A new table won't compile until it's listed here.

    same_people = members.all_changes(before.members, (_, _, _) => false)
    by_dispatcher = tx.role == Role.dispatcher.rank
    tx.guard_rule("only a dispatcher changes people's records", by_dispatcher or same_people)
  }
}
