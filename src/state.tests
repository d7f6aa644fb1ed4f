// These tests break each rule in `State.rules` on purpose, since the routes never do.
import ./samples { day, today }

// Returns whether the rules let `user_id` make this edit, in a State where Ann and Bo are landlords
// and Ann has one rental.
fn is_allowed(user_id: Str, make_edit: fn(edit State), role: Int = 0) -> Bool {
  var before = State {}
  for name in ["ann", "bo"] { approve(edit before, name) }
  add_rental(edit before, "ann", 0)
  var after = copy before, tx = saved_state.fake_tx(user_id, today.start_of_day(), role)
  make_edit(edit after)
  saved_state.run_rules(before, after, edit tx)
  tx.broken_rule is none
}

fn approve(edit state: State, name: Str) { state.landlords.put(name, Landlord { name }) }

fn add_rental(edit state: State, owner: Str, number: Int) {
  state.rentals.put((owner, "{number}"), samples.rental(day("2017-03-01"), today))
}

test "an applicant changes only their own details" {
  details = samples.applicant(today)
  expect is_allowed("ann", state => state.applicants.put("ann", Private("ann", details)))
  expect not is_allowed("bo", state => state.applicants.put("ann", Private("ann", details)))
  expect not is_allowed("bo", state => state.applicants.put("bo", Private("ann", details)))
}

test "only an admin approves a landlord, or suspends another" {
  expect is_allowed("admin", state => approve(edit state, "cy"), role: admin_role)
  expect not is_allowed("cy", state => approve(edit state, "cy"))
  expect not is_allowed("bo", state => state.landlords.remove("ann"))
  expect is_allowed("bo", state => state.landlords.remove("bo"))
}

test "only an approved landlord saves a rental" {
  expect is_allowed("bo", state => add_rental(edit state, "bo", 0))
  expect not is_allowed("cy", state => add_rental(edit state, "cy", 0))
}

test "a landlord changes only their own rentals" {
  expect is_allowed("ann", state => state.rentals.remove(("ann", "0")))
  expect not is_allowed("bo", state => state.rentals.remove(("ann", "0")))
  expect not is_allowed("bo", state => add_rental(edit state, "ann", 1))
}

test "a rental is complete when it's posted" {
  tomorrows = samples.rental(today, day("2027-03-02"))
  expect is_allowed("ann", state => add_rental(edit state, "ann", 1))
  expect not is_allowed("ann", state => state.rentals.put(("ann", "1"), tomorrows))
}

test "a landlord has at most 50,000 rentals" {
  expect is_allowed("ann", state => for i in 1..50_000 { add_rental(edit state, "ann", i) })
  expect not is_allowed("ann", state => for i in 1..50_001 { add_rental(edit state, "ann", i) })
}

test "a removed member's rows are deleted in batches, and nobody else's are" {
  var state = State {}, tx = saved_state.fake_tx("ann", Moment.epoch())
  for name in ["ann", "bo"] {
    approve(edit state, name)
    state.applicants.put(name, Private(name, samples.applicant(today)))
  }

  for i in 0..1_001 { add_rental(edit state, "ann", i) }
  add_rental(edit state, "bo", 0)
  expect state.remove_member(edit tx, "ann")
  expect not state.remove_member(edit tx, "ann")
  expect state.rentals.all().keys() == [("bo", "0")] and state.landlords.all().keys() == ["bo"]
  expect state.applicants.all().keys() == ["bo"]
}
