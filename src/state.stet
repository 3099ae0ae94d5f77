// The stored data. Only this module can change it, and every change has to pass `State.rules`.
part people, trucks, jobs, matching, answers, desk, callouts, due_times, releases, corrections
part stale_offers
part invariants, record_rules, job_rules, release_rules, callout_rules, offer_rules, bar_rules
part valid_states, parties

import server/saved_state
import server/store

pub type State {
  pub readonly members: store.Table<Text, Member> = store.Table(),
  pub readonly drivers: store.Table<Text, Driver> = store.Table(),
  pub readonly trucks: store.Table<Text, Truck, store.InMemory, TruckIndexes> = store.Table(),

  // By member's or driver's id.
  tokens: store.Table<Text, Token, store.InMemory, TokenIndexes> = store.Table(),

  // These are private, so that a route can only get a row by saying who is asking.
  jobs: store.Table<Text, Job, store.InMemory, JobIndexes> = store.Table(),
  past_offers: store.Table<Text, PastOffer, store.InMemory, PastOfferIndexes> = store.Table(),

  // When each callout was used, by member, allowance year and job.
  callouts: store.Table<(Text, Int, Text), Moment> = store.Table(),
}

pub State is store.Tables

pub const database = saved_state.Database<State>.new()
