// What the server saves. Rows are held in memory, and each change is synced to a log on disk before
// the reply is sent.
part access

import calls
import time
import server/backend { User }
import server/members
import server/saved_state
import server/store
import ./district { District, Effect, Person }
import ./roles { Role }
import ./rules

// The field is private, so queries and mutations have to get at it through access.stet.
pub type State { district: District = District {} }

pub State is store.Tables

pub const database = saved_state.Database<State>.new()

// Users sign in with an email address that they've shown is theirs. Their session is in a cookie.
pub const store_options: saved_state.Options = saved_state.Options {
  members: members.Options {
    token_transport: :cookie,
    names: :confirmed_emails,
    top_role: Role.director.rank(),  // so that a director who leaves can be removed by another
  },
}

pub State is saved_state.Stored {
  keeps_members = true
  keeps_jobs = true
  staff_role = Role.director.rank()

  fn add_to_change(before: State, edit after: State, edit tx: saved_state.Tx) {
    after.district.time_waits(before.district, tx.now)
  }

  // This runs after every change, whichever mutation made it. If a rule is broken, nothing is
  // saved. `stet prove` shows that no mutation can break one that has a `proved require`.
  fn rules(before: State, after: State, edit tx: saved_state.Tx) {
    (was, now) = (before.district, after.district)
    is_director = tx.role >= Role.director.rank()
    today = now.date_at(tx.now)

    kept_people = tx.keeps_rule(
      "only a director changes someone else's details",
      is_director or rules.only_renames(was, now, tx.user_id),
    )
    proved require kept_people

    // A link can outlast its invitee's being disabled, as when its mail was held up meanwhile.
    tx.guard_rule(
      "nobody joins by an invitation from someone who's no longer an active director",
      rules.admits_directors_invitees(was, tx.members, tx.user_id),
      message: "Whoever invited you is no longer a director. Ask to be invited again.",
    )

    kept_routes = tx.keeps_rule(
      "only a director adds or edits a route",
      is_director or rules.leaves_routes_alone(was, now),
    )
    proved require kept_routes

    kept_retirements = tx.keeps_rule(
      "a route is never removed, and is only retired once it's empty",
      rules.retires_only_empty_routes(was, now),
    )
    proved require kept_retirements

    kept_running = tx.keeps_rule(
      "a route runs until its last release has started",
      rules.retires_only_idle_routes(was, now, today),
    )
    proved require kept_running

    kept_retired = tx.keeps_rule(
      "a retired route is never edited or brought back",
      rules.leaves_retired_routes_alone(was, now),
    )
    proved require kept_retired

    kept_stops = tx.keeps_rule(
      "a stop on a route's sheet changes only by a release",
      rules.changes_stops_by_release(was, now),
    )
    proved require kept_stops

    kept_authors = tx.keeps_rule(
      "a change is recorded by a planner of one of its routes",
      rules.records_own_changes(was, now, tx.user_id),
    )
    proved require kept_authors

    kept_withdrawals = tx.keeps_rule(
      "only its planners or a director can take a change away",
      is_director or rules.removes_own_changes(was, now, tx.user_id),
    )
    proved require kept_withdrawals

    kept_ids = tx.keeps_rule("an amended change gets a new id", rules.never_edits_changes(was, now))
    proved require kept_ids

    kept_ends = tx.keeps_rule(
      "a change leads from where its stop is to a route that runs",
      rules.records_possible_changes(was, now),
    )
    proved require kept_ends

    kept_moves = tx.keeps_rule(
      "a move isn't recorded as a closing and an addition",
      rules.keeps_moves_whole(was, now),
    )
    proved require kept_moves

    kept_marks = tx.keeps_rule(
      "only a route's planner can mark it ready",
      rules.marks_own_routes(was, now, tx.user_id),
    )
    proved require kept_marks

    kept_unmarking = tx.keeps_rule(
      "only its planner or a change to its sheet removes a mark",
      rules.removes_own_marks(was, now, tx.user_id),
    )
    proved require kept_unmarking

    kept_notes = tx.keeps_rule(
      "only a route's planner writes its note",
      rules.writes_own_notes(was, now, tx.user_id),
    )
    proved require kept_notes

    kept_clearing =
      tx.keeps_rule("any change to a route clears its mark", rules.clears_changed_routes(was, now))
    proved require kept_clearing

    kept_releasers = tx.keeps_rule(
      "only a director releases a group, or moves its date",
      is_director or rules.leaves_releases_alone(was, now),
    )
    proved require kept_releasers

    kept_groups = tx.keeps_rule(
      "a group is released whole or not at all",
      rules.releases_whole_groups(was, now),
    )
    proved require kept_groups

    kept_readiness = tx.keeps_rule(
      "a group is released only when every route in it is ready",
      rules.releases_ready_routes(was, now),
    )
    proved require kept_readiness

    kept_separation =
      tx.keeps_rule("a release takes exactly one group", rules.releases_single_groups(was, now))
    proved require kept_separation

    kept_effects = tx.keeps_rule(
      "a release carries out each of its changes as it was recorded",
      rules.carries_out_releases(was, now),
    )
    proved require kept_effects

    kept_service = tx.keeps_rule(
      "a stop loses its bus only by a change that closes it",
      rules.loses_only_closed_stops(was, now),
    )
    proved require kept_service

    kept_history =
      tx.keeps_rule("what has been released is never rewritten", rules.keeps_history(was, now))
    proved require kept_history

    kept_numbers = tx.keeps_rule(
      "a release gets the next number, and names its director",
      rules.appends_releases(was, now, tx.user_id),
    )
    proved require kept_numbers

    kept_names = tx.keeps_rule(
      "a release keeps the names that its routes and people have as it's made",
      rules.records_names(was, now),
    )
    proved require kept_names

    kept_agreements = tx.keeps_rule(
      "a group goes ahead of a release only by agreement, and with no stop in common",
      rules.passes_by_agreement(was, now),
    )
    proved require kept_agreements

    kept_order =
      tx.keeps_rule("a route's releases start in order", rules.starts_releases_in_order(was, now))
    proved require kept_order

    tx.guard_rule(
      "no starting date is set or moved in the past",
      rules.leaves_the_past_alone(was, now, time.date(tx.now)),
    )

    kept_started = tx.keeps_rule(
      "a release's date stays put once it has come",
      rules.leaves_started_releases_alone(was, now, today),
    )
    proved require kept_started

    kept_notice = tx.keeps_rule(
      "a starting date is from tomorrow to a year ahead",
      rules.starts_releases_within_a_year(was, now, today),
    )
    proved require kept_notice
  }

  // A start passes an empty `before`, and has all of its rows audited. From then on, it's proved
  // that each change keeps the district valid.
  fn invariants(before: State, after: State, edit checks: saved_state.Checks) {
    (was, now) = (before.district, after.district)
    if was.people.size() == 0 {
      checks.guard_rule("each stop's changes form one chain", now.passes_audit())
      return
    }

    proved require if was.is_valid() and checks.have_passed() { now.is_valid() }
  }
}

// This does nothing for someone who is only replacing their password.
pub fn State.accept_invitation(edit self, id: Str) { @district.invitations.remove(id) }

pub fn State.add_first_director(edit self, id: Str) {
  @district.people.insert(id, Person { name: "Director" })
}
