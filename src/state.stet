// What the server saves. The tables are private to this module, so a query can only read them
// through access.stet, and every change has to pass rules.stet.
part access
part flags
part needs
part news
part reading
part rules
part upgrade
part writing

import calls
import format { Flat }
import time { Date }
import tzdata
import server/backend { Staff, User }
import server/jobs
import server/members
import server/rules { no_caller }
import server/saved_state
import server/store
import ../share/handover { Errand, Handover, made_to_miss }
import ../share/needs { Needs, NeedsBefore }
import ../share/outlook { Cause, Flag, RideChange, Verb }
import ../share/ride { can_both_happen, clash, Plan, Ride, SchoolTime, this_monday }
import ../share/sighting { Sighting }
import ../share/sticky_spots { StickySpots }
import ../share/tracing { is_between, later_moves_spare_begun_rides, Schedule, Start }
import ../share/trip { Spot, Trip, Whereabouts }
import ../share/warnings { warnings_on }
import ../share/roster { Car, Child, Entry, Home, Name, Parent, Roster, School, Seat }
import ./alerts
import ./mail_wording { Author, parent_called }
import ./private_words { PrivateWords }
import ./roles { Role }

// Anyone can make an account, and then waits for an organizer to let them in.
pub type Standing = waiting | member | left

pub data Person { name: Name, standing: Standing }

// A row that's removed is only marked, since old rides still need its name.
pub data Listing<T> { details: T, is_removed: Bool = false }

data SavedRide { driver: Text, plan: Plan } where plan.is_well_formed()
data SavedStart { spot: Spot }
data SavedHandover { parent: Text, errand: Errand }

// When a booster went out of use. It's by the school's clock, as the rides are, so a new time zone
// doesn't move it past any of them. An earlier release gave one an `out_of_use` start instead.
data SavedRemoval { at: SchoolTime }

// Like a removal, it's by the school's clock.
data SavedSighting { parent: Text, seat: Text, spot: Spot, at: SchoolTime }

// Who needed a booster in the weeks before its Monday, as far back as the previous row's.
data PastNeeds { children: List<Text> }

// `short_by` is how many children are without a booster.
data SavedFlag { short_by: Int, by: Text, cause: Cause }

data RideIndexes { date: store.Index<Date> }

RideIndexes is store.Indexes<Text, SavedRide> {
  fn add_keys(edit self, _id: Text, ride: SavedRide) { @date.add(ride.plan.date) }
}

data Settings { school: School = School {} }

// Each table is by id, and a person's is their account's.
pub type State {
  settings: Settings = Settings {},
  people: store.Table<Text, Person> = store.Table(),
  homes: store.Table<Text, Listing<Home>> = store.Table(),
  children: store.Table<Text, Listing<Child>> = store.Table(),
  cars: store.Table<Text, Listing<Car>> = store.Table(),
  seats: store.Table<Text, Listing<Seat>> = store.Table(),
  starts: store.Table<(Date, Text), SavedStart> = store.Table(),  // by Monday and booster
  rides: store.Table<Text, SavedRide, store.InMemory, RideIndexes> = store.Table(),
  flags: store.Table<Text, SavedFlag> = store.Table(),        // by ride
  removals: store.Table<Text, SavedRemoval> = store.Table(),  // by booster
  past_needs: store.Table<Date, PastNeeds> = store.Table(),   // by Monday
  handovers: store.Table<Text, SavedHandover> = store.Table(),
  sightings: store.Table<Text, SavedSighting> = store.Table(),
  sticky_spots: StickySpots = :not_yet,  // until upgrade.stet has run
}

pub State is store.Tables { sticky_spots as "holds" }

pub const database = saved_state.Database<State>.new()

// Users sign in with an email address that they've shown is theirs. Their session is in a cookie.
pub const store_options: saved_state.Options = saved_state.Options {
  members: members.Options {
    token_transport: :cookie,
    names: :confirmed_emails,
    top_role: Role.organizer.rank(),  // so that an organizer who leaves can be removed by another
  },
}

pub State is saved_state.Stored {
  keeps_members = true
  keeps_jobs = true
  staff_role = Role.organizer.rank()

  fn add_to_change(before: State, edit after: State, edit tx: saved_state.Tx) {
    proved require leaves_flags_alone(before, after)
    proved require leaves_past_needs_alone(before, after)

    claim if leaves_flags_alone(before, old after) { flags_follow(before, after, tx) }
    claim if leaves_past_needs_alone(before, old after) { needs_follow(before, after, tx.now) }

    keep_past_needs(before, edit after, tx.now)
    tell_of_warnings(before, after, edit tx)
    tell_of_cancellations(before, after, edit tx)
    tell_of_misses(before, after, edit tx)
    update_flags(before, edit after, edit tx)
  }

  fn rules(before: State, after: State, edit tx: saved_state.Tx) {
    // A new table won't compile until it's listed here. Give it a rule in rules.stet.
    State {
      settings: _,
      people: _,
      homes: _,
      children: _,
      cars: _,
      seats: _,
      starts: _,
      rides: _,
      flags: _,
      removals: _,
      past_needs: _,
      handovers: _,
      sightings: _,
      sticky_spots: _,
    } = after

    kept_standings = tx.keeps_rule(
      "only an organizer lets someone in or removes them",
      only_organizer_admits(before, after, tx),
    )
    proved require kept_standings

    kept_lists =
      tx.keeps_rule("only an organizer changes the lists", only_organizer_lists(before, after, tx))
    proved require kept_lists

    kept_cars = tx.keeps_rule(
      "only its drivers or an organizer change a car",
      only_drivers_change_cars(before, after, tx),
    )
    proved require kept_cars

    kept_own_rides =
      tx.keeps_rule("drivers edit only their own rides", only_own_rides(before, after, tx))
    proved require kept_own_rides

    kept_own_cars = tx.keeps_rule(
      "a ride is planned in a car that its driver drives",
      only_own_cars(before, after),
    )
    proved require kept_own_cars

    kept_past =
      tx.keeps_rule("the past isn't planned or rewritten", past_is_kept(before, after, tx))
    proved require kept_past

    kept_removals = tx.keeps_rule(
      "a booster's removal isn't backdated or undone",
      removals_count_from_now(before, after, tx),
    )
    proved require kept_removals

    kept_own_handovers = tx.keeps_rule(
      "parents plan and cancel only their own handovers",
      only_own_handovers(before, after, tx),
    )
    proved require kept_own_handovers

    now = after.school_time(tx.now)
    kept_done_handovers = tx.keeps_rule(
      "a handover is only planned or canceled before its time, and is never edited",
      handovers_change_in_advance(before, after, now),
    )
    proved require kept_done_handovers

    kept_sightings = tx.keeps_rule(
      "a sighting is its parent's own word, and isn't backdated or withdrawn",
      sightings_count_from_now(before, after, tx.user_id, now),
    )
    proved require kept_sightings

    kept_upgrade = tx.keeps_rule(
      "an upgrade is made once, and leaves the earlier weeks alone",
      upgrade_counts_from_this_week(before, after, now),
    )
    proved require kept_upgrade

    // The guard in `invariants` looks at the rides that changed, and this is about every pair.
    if not tx.skips_proof {
      proved require if before.has_no_clashes() { after.has_no_clashes() }
    }
  }

  // A release also tests these on the rows that it starts with.
  fn invariants(before: State, after: State, edit checks: saved_state.Checks) {
    kept_apart =
      checks.keeps_rule("nobody and no car is on two rides at once", no_rides_clash(before, after))
    proved require kept_apart

    kept_real = checks.keeps_rule(
      "a ride only names what has been listed",
      rides_name_real_things(before, after),
    )
    proved require kept_real
  }
}

pub fn State.school_time(self, moment: Moment) -> SchoolTime {
  zone = tzdata.load(@settings.school.time_zone) else panic("it was checked when it was saved")
  local = zone.to_local(moment)
  local.date.at(local.time)
}
