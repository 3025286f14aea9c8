// Boosters and spots as a select's options. One that has been removed is only offered while it's
// the one that's chosen. The server then refuses it, and says why.
import ../../share/roster { Roster, school_id }
import ../../share/trip { Spot }
import ./words

pub view SeatSelect(lists: Roster, edit seat: Text) {
  <label>
    "Booster"
    <select value={edit @seat}>
      for entry in lists.seats if not entry.is_removed or entry.id == @seat {
        <option value={entry.id}>{entry.details.name}</option>
      }
    </select>
  </label>
}

// `chosen` is a spot's key, or is blank.
pub view SpotSelect(label: Str, lists: Roster, edit chosen: Text) {
  <div>
    <label>
      {label}
      <select value={edit @chosen} required>
        <option value="">"Choose a place"</option>
        for spot in offered(lists, @chosen) key key_of(spot) {
          <option value={key_of(spot)}>{words.spot_name(lists, spot)}</option>
        }
      </select>
    </label>
  </div>
}

// For saying where a booster is. `nowhere` comes last.
pub view SpotOptions(lists: Roster, chosen: Str, nowhere: Spot) {
  for spot in offered(lists, chosen) + [copy nowhere] key key_of(spot) {
    <option value={key_of(spot)}>{words.capitalized(words.spot(lists, spot))}</option>
  }
}

fn offered(lists: Roster, chosen: Str) -> List<Spot> {
  spots(lists).filter(spot => spot.is_listed_in(lists) or key_of(spot) == chosen)
}

// Includes those that have been removed.
fn spots(lists: Roster) -> List<Spot> {
  homes = lists.homes.map(home => Spot.at(home.id))
  cars = lists.cars.map(car => Spot.in_car(car.id))
  [Spot.at(school_id)] + homes + cars
}

pub fn key_of(spot: Spot) -> Text {
  match spot {
    :at(id) | :in_car(id) => id
    :out_of_use => "out of use"
    :missing => "missing"
  }
}

pub fn spot_with_key(lists: Roster, key: Str) -> Spot? {
  (spots(lists) + [Spot.out_of_use, Spot.missing]).first_where(spot => key_of(spot) == key)
}
