// The people whom the club knows, and the tokens that they sign in with. Dispatchers aren't here,
// since they come from a setting.
part of state

import codec
import error
import server/saved_state { Tx }
import server/store
import ./access { Role }

pub type Name = Text
  where not it.is_blank() and it.char_count() <= 200, "must have 1 to 200 characters"

pub type Phone = Text
  where not it.is_blank() and it.char_count() <= 40, "must have 1 to 40 characters"

// How many callouts a member may use in a year.
pub type Allowance = Int where 0 <= it <= 1_000_000

pub data Member { name: Name, phone: Phone, allowance: Allowance }
pub data Driver { name: Name, phone: Phone }

// Returns the new member's id.
pub fn State.add_member(edit self, edit tx: Tx, take member: Member) -> Text {
  id = tx.new_id()
  @members.insert(id, member)
  id
}

pub fn State.change_member(edit self, id: Str, take member: Member) {
  if not @members.has(id) { fail error.not_found() }
  @check_new_allowance(id, member.allowance)
  @members.put(id, member)
}

// Returns the new driver's id.
pub fn State.add_driver(edit self, edit tx: Tx, take driver: Driver) -> Text {
  id = tx.new_id()
  @drivers.insert(id, driver)
  id
}

pub fn State.change_driver(edit self, id: Str, take driver: Driver) {
  if not @drivers.has(id) { fail error.not_found() }
  @drivers.put(id, driver)
}

// ## Tokens

// Only a token's SHA-256 hash is stored, in hex.
pub data Token { hash: Text, role: Role }
pub data TokenIndexes { hash: store.Index<Text> }

pub TokenIndexes is store.Indexes<Text, Token> {
  fn add_keys(edit self, _id: Text, token: Token) { @hash.add_unique(token.hash) }
}

// Returns the id and the role of whoever has the token with this hash.
pub fn State.token_holder(self, hash: Str) -> (Text, Role)? {
  (id, token) = try @tokens.find(it => it.hash, hash)
  (id, token.role)
}

fn State.role_of(self, id: Str) -> Role? {
  if @members.has(id) { :member } else if @drivers.has(id) { :driver } else { none }
}

// A person has one token at a time, so this ends the one that they had.
pub fn State.set_token(edit self, id: Str, hash: [u8; 32]) {
  @tokens.put(id, Token { hash: codec.hex(hash), role: error.found(@role_of(id)) })
}

// A driver who can't sign in can't answer an offer, so their truck goes off duty.
pub fn State.revoke_token(edit self, edit tx: Tx, id: Str) {
  _ = error.found(@role_of(id))
  @take_off_duty(edit tx, id)
  @tokens.remove(id)
}
