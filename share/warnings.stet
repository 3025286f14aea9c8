// What has gone stale in a ride. A warning is worked out from the lists whenever it's wanted, so it
// is never saved, and tracing knows nothing of it.
import ./ride { Ride, SchoolTime }
import ./roster { Car, CarId, Child, ChildId, Entry, find }

// A child whose stop isn't the home that they live at, or a car that the driver no longer drives.
pub type Warning = child(ChildId) | car(CarId)

pub fn warnings_on(
  ride: Ride,
  children: [Entry<Child>],
  cars: [Entry<Car>],
  now: SchoolTime,
) -> List<Warning> {
  claim every id: ChildId {
    result.has(:child(id))
      == (now < ride.plan.end() and any rider in ride.plan.riders {
        rider.child == id and find(children, id)?.home != rider.home
      })
  }

  claim every id: CarId {
    result.has(:car(id))
      == (now < ride.plan.end()
        and id == ride.plan.car
        and not (find(cars, id) is some(car) and car.drivers.has(ride.driver)))
  }

  if ride.plan.end() <= now { return [] }
  elsewhere = ride.plan.riders.filter(rider => find(children, rider.child)?.home != rider.home)
  var warnings = elsewhere.map(rider => Warning.child(rider.child))
  if find(cars, ride.plan.car)?.drivers.has(ride.driver) != true {
    warnings.push(:car(ride.plan.car))
  }

  warnings
}
