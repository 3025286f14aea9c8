// Which children a ride takes, and in what order their homes are visited.
import icons { Icon }
import extra/sortable { Sortable }
import ../../share/outlook { Outlook }
import ../../share/ride { Ride, Rider }
import ../../share/roster { Child, Entry }

pub view ChildPicker(outlook: Outlook, ride: Ride, on.change: List<Rider>) {
  live lists = outlook.lists
  live riders = ride.plan.riders
  live verb = if ride.plan.direction is :to_school { "Pick up" } else { "Drop off" }

  fn set_riding(child: Entry<Child>, is_riding: Bool) {
    var changed = @riders.filter(rider => rider.child != child.id)
    if is_riding {
      changed.push(Rider { child: child.id, home: child.details.home })
    }

    on.change(changed)
  }

  fn set_home(child: Text, home: Text) {
    on.change(@riders.map(rider => if rider.child == child {
      Rider { child, home }
    } else {
      rider
    }))
  }

  fn reorder(move: sortable.Move<Text>) {
    var changed = copy @riders
    move.apply(edit changed, rider => rider.child)
    on.change(changed)
  }

  <div class="card stack">
    <h2>"Children"</h2>
    if @lists.children.is_empty() { <p class="muted">"The organizer hasn't listed any yet."</p> }
    <fieldset class="chips" aria-label="Children">
      for child in @lists.children if not child.is_removed or ride.plan.carries(child.id) {
        <ChildChip
          outlook={outlook}
          ride={ride}
          child={child}
          on.change={set_riding(child, value)}
        />
      }
    </fieldset>
    if not @riders.is_empty() {
      <Sortable
        class="riders"
        items={@riders}
        id={rider => rider.child}
        name={rider => @lists.child_name(rider.child)}
        label="Order of the stops"
        by_handle_only={true}
        on.move={reorder(value)}
      >
        view row(rider) {
          <label>
            <span>"{@verb} " <strong>{@lists.child_name(rider.child)}</strong> " at"</span>
            <select value={rider.home} on.change={set_home(rider.child, value)}>
              for home in @lists.homes if not home.is_removed or home.id == rider.home {
                <option value={home.id}>{home.details.name}</option>
              }
            </select>
          </label>
        }
      </Sortable>
    }
    if @riders.size > 1 {
      <small class="muted">"Drag them into the order that you'll stop in."</small>
    }
  </div>
}

view ChildChip(outlook: Outlook, ride: Ride, child: Entry<Child>, on.change: Bool) {
  live is_riding = ride.plan.carries(child.id)
  live other_ride = outlook.schedule.rides.first_where(other => {
    is_same_run = other.plan.date == ride.plan.date and other.plan.direction == ride.plan.direction
    is_same_run and other.id != ride.id and other.plan.carries(child.id)
  })

  <label>
    <input
      type="checkbox"
      aria-label={child.details.name}
      checked={@is_riding}
      disabled={@other_ride is not none and not @is_riding}
      on.change={on.change(checked)}
    />
    {child.details.name}
    if @other_ride is some(other) {
      <small>"with {outlook.lists.parent_name(other.driver)}"</small>
    } else if child.details.needs_booster {
      <Icon name={icons.armchair}/>
      <span class="sr-only">"needs a booster"</span>
    }
  </label>
}
