// The school, the families and their cars.
import icons { Icon }
import locale
import ../../share/roster { Car, Entry, Home, listed, Roster }
import ../../src/account { Me }
import ../../src/lists
import ./layout { Shell }
import ./parts { EditButton }
import ./roster_dialogs { CarDialog, ChildDialog, HomeDialog, SchoolDialog }

// Which dialog is open. An id of "" is for a line that's being added.
type Editing = school | home(id: Text) | child(id: Text, home: Text) | car(id: Text)

view RosterScreen() at "/roster" in Shell {
  live me = await Server.account.me()
  live lists = await Server.lists.all()
  live is_organizer = @me.role is :organizer
  var editing: Editing? = none

  <title>"Families"</title>
  <main class="flow">
    <header>
      <hgroup>
        <h1>"Families"</h1>
        <p>"Riding to {@lists.school.name}, on {@lists.school.time_zone} time"</p>
      </hgroup>
      if @is_organizer {
        <button on.click={@editing = :school}><Icon name={icons.school}/>"Edit school"</button>
        <button class="primary" on.click={@editing = :home("")}>
          <Icon name={icons.plus}/>
          "Add a home"
        </button>
      }
    </header>
    if listed(@lists.homes).is_empty() {
      <p class="empty">"The organizer lists each home here, and the children who live in it."</p>
    }
    <div class="card-grid">
      for home in listed(@lists.homes) {
        <HomeCard lists={@lists} home={home} may_edit={@is_organizer} on.open={@editing = value}/>
      }
    </div>
    <Cars lists={@lists} me={@me} on.open={@editing = value}/>
  </main>

  match @editing {
    some(:school) => <SchoolDialog school={@lists.school} on.close={@editing = none}/>
    some(:home(id)) => <HomeDialog lists={@lists} id={id} on.close={@editing = none}/>
    some(:child(id, home)) => <ChildDialog
      lists={@lists}
      id={id}
      home={home}
      on.close={@editing = none}
    />
    some(:car(id)) => <CarDialog lists={@lists} id={id} me={@me.id} on.close={@editing = none}/>
    none => {}
  }
}

view HomeCard(lists: Roster, home: Entry<Home>, may_edit: Bool, on.open: Editing) {
  live name = home.details.name

  <article class="card home">
    <header>
      <Icon name={icons.house}/>
      <div><h2>{@name}</h2><small>{home.details.address}</small></div>
      if may_edit {
        <EditButton name={@name} on.click={on.open(:home(home.id))}/>
      }
    </header>
    <ul class="list">
      for child in listed(lists.children) if child.details.home == home.id {
        <li>
          <div>{child.details.name}</div>
          if child.details.needs_booster {
            <span class="badge warning"><Icon name={icons.armchair}/>"Needs a booster"</span>
          }
          if may_edit {
            <EditButton name={child.details.name} on.click={on.open(:child(child.id, home.id))}/>
          }
        </li>
      }
    </ul>
    if may_edit {
      <button
        class="ghost small"
        aria-label="Add a child to {@name}"
        on.click={on.open(:child("", home.id))}
      >
        <Icon name={icons.plus}/>
        "Add a child"
      </button>
    }
  </article>
}

view Cars(lists: Roster, me: Me, on.open: Editing) {
  <section>
    <header>
      <hgroup>
        <h2>"Cars"</h2><p>"A booster that stays in a car is there for whoever drives it next."</p>
      </hgroup>
      <button on.click={on.open(:car(""))}><Icon name={icons.plus}/>"Add a car"</button>
    </header>
    if listed(lists.cars).is_empty() {
      <p class="empty">"Add the car that you drive, and you can start planning rides."</p>
    }
    <div class="card-grid">
      for car in listed(lists.cars) {
        <article class="card car">
          <header>
            <Icon name={icons.car}/>
            <div><h3>{car.details.name}</h3><small>{driver_names(lists, car.details)}</small></div>
            if me.role is :organizer or car.details.drivers.has(me.id) {
              <EditButton name={car.details.name} on.click={on.open(:car(car.id))}/>
            }
          </header>
        </article>
      }
    </div>
  </section>
}

fn driver_names(lists: Roster, car: Car) -> Text {
  locale.list(car.drivers.map(id => lists.parent_name(id)))
}
