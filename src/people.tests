import test_tabs { css, open_tab }
import server/scenarios { TestClient, anonymous, becomes_true, checkpoint, wait }
import ../share/ride { day }
import ../share/trip { Spot, take_to }
import ./account { join_by_form, joined, mailed_code, signed_in }
import ./carpool { set_up }
import ./lists
import ./main { play }
import ./people
import ./reset

// Returns someone whom the first organizer has invited, and their account's id.
pub fn invited(name: Str, role: Role = :parent) -> (TestClient, Text) {
  (admin, since) = (signed_in("admin"), checkpoint())
  admin.send(Server.people.invite(name, "{name.lower_ascii()}@example.com"))
  anonymous().send(Server.reset.set_password(mailed_code(name, since), "a-password"))
  id = id_of(admin, name)
  if role != :parent { admin.send(Server.people.set_role(id, role)) }
  (signed_in(name), id)
}

fn id_of(organizer: TestClient, name: Str) -> Text {
  email: Text = "{name.lower_ascii()}@example.com"
  everyone = organizer.send(Server.people.list())
  copy (everyone.first_where(it => it.email == email) else panic("not listed")).id
}

test "a newcomer sees the carpool once the organizer lets them in" with scenarios, test_tabs {
  play(() => {
    newcomer = open_tab("/roster")
    join_by_form(newcomer, "bo")
    expect newcomer.is_visible("You're on the list")
    office = signed_in("admin").open_tab("/people")
    expect office.texts(css(".waiting li small")) == ["bo@example.com"]
    expect office.texts(css(".newcomers")) == ["1 waiting"]
    office.click("Let bo in")
    expect office.count(css(".newcomers")) == 0
    expect becomes_true(15s, () => newcomer.is_visible("Add a car"))
  })
}

test "someone who is turned away loses their account, unless they were let in first"
    with scenarios {
  play(() => {
    (admin, mal, _) = (signed_in("admin"), joined("mal"), joined("bo"))
    admin.send(Server.people.turn_away(id_of(admin, "mal")))
    expect mal.send(Server.account.me()) fails e and e.kind is :signed_out

    admin.send(Server.people.let_in(id_of(admin, "bo")))
    expect admin.send(Server.people.turn_away(id_of(admin, "bo"))) fails e
      and e.message.starts_with("They've been let in")
  })
}

test "someone who is waiting can't be made an organizer" with scenarios {
  play(() => {
    (admin, _) = (signed_in("admin"), joined("mal"))
    expect admin.send(Server.people.set_role(id_of(admin, "mal"), :organizer)) fails e
      and e.message == "mal isn't in the carpool."
  })
}

test "an organizer invites a parent, promotes them, removes them and lets them back"
    with scenarios, test_tabs {
  play(() => {
    (office, since) = (signed_in("admin").open_tab("/people"), checkpoint())
    office.type("Their name", "ann")
    office.type("Their email", "ann@example.com")
    office.click("Invite")
    anonymous().send(Server.reset.set_password(mailed_code("ann", since), "a-password"))

    ann = signed_in("ann")
    expect ann.send(Server.people.list()) fails e and e.kind is :forbidden
    office.click("Options for ann")
    office.click("Make an organizer")
    expect ann.send(Server.people.list()).size == 2

    office.click("Options for ann")
    office.click("Remove from the carpool")
    office.click("Remove")
    expect ann.send(Server.lists.all()) fails e and e.kind is :signed_out

    office.click("Options for ann")
    office.click("Let back in")
    _ = signed_in("ann").send(Server.lists.all())
  })
}

test "an organizer can remove another, even the first, but not themselves" with scenarios {
  play(() => {
    ((ann, ann_id), first) = (invited("ann", :organizer), signed_in("admin"))
    ann.send(Server.people.remove(id_of(ann, "admin")))
    expect first.send(Server.people.list()) fails e and e.kind is :signed_out
    expect ann.send(Server.people.remove(ann_id)) fails e and e.kind is :forbidden
  })
}

test "removing a parent cancels only the rides that they haven't begun" with scenarios {
  play(() => {
    pool = set_up()
    (tom, lena) = (pool.tom, pool.lena)
    (driven, _) = (tom.drives(1, :to_school, [tom]), tom.drives(1, :from_school, [tom]))
    lenas = lena.drives(2, :to_school, [tom])
    pool.organizer.send(Server.people.remove(tom.id))
    expect pool.rides() == [driven, lenas]
  })
}

test "removing a parent keeps the ride that they're on, and flags those that relied on the rest"
    with scenarios {
  play(() => {
    pool = set_up()
    (tom, blue) = (pool.tom, [take_to(pool.blue, "school")])
    under_way = tom.drives(1, :from_school, [tom])
    _ = tom.drives(3, :to_school, [tom])
    _ = tom.drives(2, :to_school, [tom], blue)
    lenas = pool.lena.drives(2, :from_school, [tom], blue)
    wait(6h + 10m)
    pool.organizer.send(Server.people.remove(tom.id))
    expect pool.rides() == [under_way, lenas]

    // Two rides were canceled, so the flag names neither.
    [flag] = pool.flags() else panic("just Lena's ride is short")
    expect flag.ride == lenas.id and flag.cause == :several_rides(:canceled)

    // Tom's last ride is left short too, but he's sent no more email.
    since = checkpoint()
    pool.set_start(pool.blue, day(1), :out_of_use)
    wait(1m)
    expect pool.flags().size == 2 and since.outgoing_calls("MAIL tom@example.com").is_empty()
  })
}
