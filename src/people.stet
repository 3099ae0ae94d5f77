// The people whom the club knows.
part of state

import server/saved_state { Tx }

pub type Name = Text
  where not it.is_blank() and it.char_count() <= 200, "must have 1 to 200 characters"

pub type Phone = Text
  where not it.is_blank() and it.char_count() <= 40, "must have 1 to 40 characters"

// How many callouts a member may use in a year.
pub type Allowance = Int where 0 <= it <= 1_000_000

pub data Member { name: Name, phone: Phone, allowance: Allowance }

// Returns the new member's id.
pub fn State.add_member(edit self, edit tx: Tx, take member: Member) -> Text {
  id = tx.new_id()
  @members.insert(id, member)
  id
}
