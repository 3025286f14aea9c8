// The forms behind the Families screen. Each adds a line if its `id` is "", and otherwise edits
// one.
import calls { Seen }
import editing { Draft }
import locale
import widgets/dialog { Dialog }
import ../../share/roster { Car, Child, Entry, find, Home, listed, Roster, School }
import ../../src/lists
import ../../src/removals
import ./layout { Field }
import ./parts { RemoveButton, SaveOrCancel }

pub view SchoolDialog(school: School, on.close) {
  live zones = Server.lists.time_zones()

  // Until the school has been set up, the organizer's own time zone is the best guess.
  var draft = Draft.of(school).preset((edit new) => {
    if school == School {} and locale.zone_name() is some(zone) { new.time_zone.set(zone) }
  })

  live chosen = @draft.time_zone.text()

  <Dialog aria-label="The school" on.close={on.close()}>
    <form
      edits={edit @draft}
      key={1}
      on.submit={
        await Server.lists.update_school(form)
        on.close()
      }
    >
      <h2>"The school"</h2>
      <Field label="Name" value={edit @draft.name} required/>
      <Field label="Address" value={edit @draft.address}/>
      <label>
        "Time zone"
        <select value={edit @draft.time_zone}>
          for zone in @zones else [@chosen] { <option value={zone}>{zone}</option> }
        </select>
      </label>
      <SaveOrCancel on.cancel={on.close()}/>
    </form>
  </Dialog>
}

pub view HomeDialog(lists: Roster, id: Str, on.close) {
  var draft = Draft.of(find(lists.homes, id))
  live title = if id.is_empty() { "Add a home" } else { "Edit home" }

  <Dialog aria-label={@title} on.close={on.close()}>
    <form
      edits={edit @draft}
      key={id}
      on.submit={
        if id.is_empty() {
          _ = await Server.lists.add_home(form)
        } else {
          await Server.lists.update_home(id, form)
        }

        on.close()
      }
    >
      <h2>{@title}</h2>
      <Field label="Name" value={edit @draft.name} placeholder="Chen home" required/>
      <Field label="Address" value={edit @draft.address} placeholder="Shown on drivers' lists"/>
      <SaveOrCancel on.cancel={on.close()}>
        for entry in lists.homes if entry.id == id {
          <RemoveLine
            entry={entry}
            name={entry.details.name}
            on.remove={
              await Server.removals.home(value)
              on.close()
            }
          />
        }
      </SaveOrCancel>
    </form>
  </Dialog>
}

pub view ChildDialog(lists: Roster, id: Str, home: Str, on.close) {
  var draft = Draft.of(find(lists.children, id)).preset((edit new) => {
    if id.is_empty() {
      new.home.set(home)
      new.needs_booster.set(true)
    }
  })

  live title = if id.is_empty() { "Add a child" } else { "Edit child" }

  <Dialog aria-label={@title} on.close={on.close()}>
    <form
      edits={edit @draft}
      key={id}
      on.submit={
        if id.is_empty() {
          _ = await Server.lists.add_child(form)
        } else {
          await Server.lists.update_child(id, form)
        }

        on.close()
      }
    >
      <h2>{@title}</h2>
      <Field label="Name" value={edit @draft.name} required/>
      <label>
        "Lives at"
        <select value={edit @draft.home}>
          for choice in listed(lists.homes) {
            <option value={choice.id}>{choice.details.name}</option>
          }
        </select>
      </label>
      <label>
        <input type="checkbox" role="switch" checked={edit @draft.needs_booster}/>
        "Needs a booster"
      </label>
      <SaveOrCancel on.cancel={on.close()}>
        for entry in lists.children if entry.id == id {
          <RemoveLine
            entry={entry}
            name={entry.details.name}
            on.remove={
              await Server.removals.child(value)
              on.close()
            }
          />
        }
      </SaveOrCancel>
    </form>
  </Dialog>
}

pub view CarDialog(lists: Roster, id: Str, me: Str, on.close) {
  var draft = Draft.of(find(lists.cars, id)).preset((edit new) => {
    if id.is_empty() { new.drivers.set([me]) }
  })

  // A driver who has left is still offered, so that they can be taken off.
  live parents = lists.parents.filter(parent => {
    not parent.is_removed or find(lists.cars, id)?.drivers.has(parent.id) == true
  })

  live title = if id.is_empty() { "Add a car" } else { "Edit car" }

  <Dialog aria-label={@title} on.close={on.close()}>
    <form
      edits={edit @draft}
      key={id}
      on.submit={
        if id.is_empty() {
          _ = await Server.lists.add_car(form)
        } else {
          await Server.lists.update_car(id, form)
        }

        on.close()
      }
    >
      <h2>{@title}</h2>
      <Field label="Name" value={edit @draft.name} placeholder="Green Subaru" required/>
      <fieldset>
        <legend>"Who drives it"</legend>
        for parent in @parents {
          <label>
            <input type="checkbox" value={parent.id} checked={edit @draft.drivers}/>
            {parent.details.name}
          </label>
        }
      </fieldset>
      <SaveOrCancel on.cancel={on.close()}>
        for entry in lists.cars if entry.id == id {
          <RemoveLine
            entry={entry}
            name={entry.details.name}
            on.remove={
              await Server.removals.car(value)
              on.close()
            }
          />
        }
      </SaveOrCancel>
    </form>
  </Dialog>
}

view RemoveLine<T: Copy + Owned + Equal>(entry: Entry<T>, name: Str, on.remove: Seen<Entry<T>>) {
  live decision = calls.deciding_on(entry)

  <RemoveButton
    name={name}
    detail="The name stays in the rides that are over."
    on.remove={await on.remove(@decision.seen)}
  />
}
