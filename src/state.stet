// The stored data, and the rules that every change to it has to pass.
part state_proofs

import server/private_rows { Private }
import server/saved_state { Tx }
import server/store
import ./applicant { Applicant }
import ./calendar
import ./rental { Rental }
import ./search { Found, Search, caller_may_apply, is_covered, is_sought, is_withheld }

// A landlord's own name for a rental. It keeps one that's posted twice from counting twice.
pub type Reference = Text where is_reference(it), "must be 1 to 64 letters, digits, - or _"

fn is_reference(text: Str) -> Bool {
  1 <= text.size <= 64 and text.bytes.all(c => c.is_letter() or c.is_digit() or c is '-' | '_')
}

pub data Landlord { name: Text }

pub type State {
  pub landlords: store.Table<Text, Landlord> = store.Table(),  // the approved ones, by member id
  pub rentals: store.Table<(Text, Text), Rental> = store.Table(),  // by landlord and reference
  pub applicants: store.Table<Text, Private<Applicant>> = store.Table(),  // by member id
}

pub State is store.Tables

pub const database = saved_state.Database<State>.new()

// Returns what a search finds among the rentals that count, which are the approved landlords'.
pub fn State.rentals_for(self, search: Search) -> Found {
  // Each of them is there once, and nothing else is.
  claim is_permutation(result.homes, @counted().filter(home => is_sought(search, home)))
  claim is_permutation(
    result.restricted_days,
    @counted().filter(home => is_withheld(search, home)).map(home => home.rented_on),
  )

  var found = Found { homes: [], restricted_days: [] }
  spec var rows: [RentalRow] = []
  approved = @landlords.all().keys()
  for done, landlord in approved {
    invariant is_split_of(found, search, rows.map(it => it.1))
    invariant every it in rows { @rentals.entries().has(it) }
    invariant every it: RentalRow {
      rows.count_of(it) == Int(@has_match(search, it) and approved[..done].has(it.0.0))
    }

    for row in @rentals.all().under(landlord) {
      invariant is_split_of(found, search, rows.map(it => it.1))
      invariant every it in rows { @rentals.entries().has(it) }
      invariant every it: RentalRow {
        rows.count_of(it) == Int(
          @has_match(search, it)
            and (approved[..done].has(it.0.0)
              or (it.0.0 == landlord and not _rest.rows_left().has(it.0)))
        )
      }

      rental = row.value()
      if not search.covers(rental) { continue }

      spec rows = rows + [(row.key(), rental)]
      if search.caller_qualifies_for(rental) {
        found.homes.push(rental)
      } else {
        found.restricted_days.push(rental.rented_on)
      }
    }
  }

  proof @has_each_match_once(search)
  proof same_rows_give_same_rentals(rows, @matches(search))
  proof split_ignores_order(found, search, rows.map(it => it.1), @counted())
  found
}

// The rentals that count, for claims: one for each reference of each approved landlord.
pub spec fn State.counted(self) -> [Rental] {
  @rentals.entries().filter(it => @landlords.row(it.0.0) is not none).map(it => it.1)
}

pub const admin_role = 1
const max_rentals_per_landlord = 50_000

// Deletes a batch of a removed member's rows, and returns true if more are left. The library calls
// it as that member.
pub fn State.remove_member(edit self, edit tx: Tx, _member_id: Str) -> Bool {
  // A new table won't compile until it's listed here.
  State { landlords: _, rentals: _, applicants: _ } = self
  @applicants.remove(tx.user_id)
  @landlords.remove(tx.user_id)
  _ = @rentals.remove_range(:under(tx.user_id), limit: 1_000)
  @rentals.count_under(tx.user_id) > 0
}

pub State is saved_state.Stored {
  keeps_members = true

  fn rules(before: State, after: State, edit tx: Tx) {
    // A new table won't compile until it's listed here.
    State { landlords, rentals, applicants } = after

    own_details = applicants.all_changes(before.applicants, (id, _, details) => {
      id == tx.user_id and (details is not some(stored) or stored.owner == id)
    })

    kept_own_details = tx.keeps_rule("an applicant changes only their own details", own_details)
    proved require kept_own_details

    by_admin = landlords.all_changes(before.landlords, (id, _, landlord) => {
      tx.role >= admin_role or (id == tx.user_id and landlord is none)
    })

    kept_by_admin =
      tx.keeps_rule("only an admin approves a landlord, or suspends another", by_admin)
    proved require kept_by_admin

    is_approved = rentals.all_changes(before.rentals, ((owner, _), _, rental) => {
      rental is none or landlords.has(owner)
    })

    kept_is_approved = tx.keeps_rule("only an approved landlord saves a rental", is_approved)
    proved require kept_is_approved

    own_rentals = rentals.all_changes(before.rentals, ((owner, _), _, _) => owner == tx.user_id)
    kept_own_rentals = tx.keeps_rule("a landlord changes only their own rentals", own_rentals)
    proved require kept_own_rentals

    // A request may break the next two, and gets 409 with the message.
    today = calendar.date_at(tx.now)
    tx.guard_rule(
      "a rental is complete when it's posted",
      rentals.all_new_values(before.rentals, rental => rental.rented_on, day => day <= today),
      message: "rented_on can't be in the future",
    )

    tx.guard_rule(
      "a landlord stays within their quota",
      rentals.count_under(tx.user_id) <= max_rentals_per_landlord,
      message: "you have too many rentals",
    )
  }
}
