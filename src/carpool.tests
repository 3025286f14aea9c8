// The carpool that most scenes start from.
import server/scenarios { TestClient }
import ../share/roster { Car, Child, Home, Seat }
import ./account { signed_in }
import ./lists
import ./people { invited }

// One parent, with their car, their home and their child.
pub data Family { parent: TestClient, id: Text, car: Text, home: Text, child: Text }

// Priya's Ada and Tom's Ben need boosters, and Lena's Cleo doesn't.
pub data Carpool {
  organizer: TestClient,
  priya: Family,
  tom: Family,
  lena: Family,
  red: Text,
  blue: Text,
}

pub fn set_up() -> Carpool {
  organizer = signed_in("admin")
  priya = add_family(organizer, "Priya", "Shah home", "Green Subaru", "Ada", needs_booster: true)
  tom = add_family(organizer, "Tom", "Okafor home", "White van", "Ben", needs_booster: true)
  lena = add_family(organizer, "Lena", "Berg home", "Gray Golf", "Cleo", needs_booster: false)
  red = organizer.send(Server.lists.add_seat(Seat { name: "Red Graco", color: :red }))
  blue = organizer.send(Server.lists.add_seat(Seat { name: "Blue Britax", color: :blue }))
  Carpool { organizer, priya, tom, lena, red, blue }
}

fn add_family(
  organizer: TestClient,
  name: Str,
  home_name: Str,
  car_name: Str,
  child_name: Str,
  needs_booster: Bool,
) -> Family {
  (parent, id) = invited(name)
  home = organizer.send(Server.lists.add_home(Home { name: home_name }))
  child = organizer.send(Server.lists.add_child(Child { name: child_name, home, needs_booster }))
  car = parent.send(Server.lists.add_car(Car { name: car_name, drivers: [id] }))
  Family { parent, id, car, home, child }
}
