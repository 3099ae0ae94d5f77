// These tests break each rule in `State.rules` on purpose. The routes never do, so nothing else
// would notice if a rule were weakened or removed.

const noon = Moment.from_seconds(1_803_902_400)  // 2027-03-01

fn as_role(id: Str, role: Role) -> Tx { saved_state.fake_tx(id, noon, role.rank) }

// Returns the name of the rule that the edit breaks, or "" if there's none.
fn broken_by(before: State, take tx: Tx, make_edit: fn(edit State)) -> Text {
  var after = copy before
  make_edit(edit after)
  saved_state.run_rules(before, after, edit tx)
  if tx.broken_rule is some(rule) { "{rule.text()}" } else { "" }
}

const ann = Member { name: "Ann", phone: "555-0100", allowance: 1 }

test "only a dispatcher changes people's records" {
  for role in Role.all {
    broken = broken_by(State {}, as_role("ann", role), state => state.members.put("ann", ann))
    expect broken
      == if role is :dispatcher { "" } else { "only a dispatcher changes people's records" }
  }
}
