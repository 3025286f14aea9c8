import test_tabs { css }
import server/scenarios
import ./account { joined, signed_in }
import ./carpool { set_up }
import ./main { play }

with scenarios

test "parents see the lists, without those who are waiting" {
  play(() => {
    (pool, _) = (set_up(), joined("mal"))
    lists = pool.tom.parent.send(Server.lists.all())
    expect lists.children.map(it => it.details.name) == ["Ada", "Ben", "Cleo"]
    expect lists.parents.map(it => it.details.name).sorted()
      == ["Lena", "Organizer", "Priya", "Tom"]
  })
}

test "a name that's taken is refused, however it's typed" {
  play(() => {
    pool = set_up()
    twin = Child { name: " ADA", home: pool.tom.home }
    expect pool.organizer.send(Server.lists.add_child(twin)) fails e
      and e.message == "“Ada” is already listed. Add a word to tell them apart."

    ada = Child { name: "Ada", home: pool.priya.home }
    grown = Edit.of(ada, Child { ..ada, needs_booster: false })
    expect not pool.organizer.send(Server.lists.update_child(pool.priya.child, grown)).needs_booster
  })
}

test "a name that differs only in its spaces is taken, since a page draws it the same" {
  play(() => {
    pool = set_up()
    gap = each("  ", "\u{a0}", "\t", "\n")
    van = Car { name: "White{gap}van", drivers: [pool.lena.id] }
    expect pool.lena.parent.send(Server.lists.add_car(van)) fails e and e.field == "name"
    expect pool.organizer.send(Server.lists.add_home(Home { name: "Shah{gap}home" })) fails e
      and e.message == "“Shah home” is already listed. Add a word to tell them apart."
    _ = pool.organizer.send(Server.lists.add_home(Home { name: "Shahhome" }))
  })
}

test "a child needs a real home, and the school a real time zone" {
  play(() => {
    pool = set_up()
    homeless = Child { name: "Dev", home: each("", "school", pool.tom.car) }
    expect pool.organizer.send(Server.lists.add_child(homeless)) fails e and e.field == "home"
    on_mars = Edit.of(School {}, School { time_zone: "Mars/Olympus" })
    expect pool.organizer.send(Server.lists.update_school(on_mars)) fails e
      and e.field == "time_zone"
  })
}

test "a parent can share their own car, but can't take or invent another's" {
  play(() => {
    pool = set_up()
    (tom, lena) = (pool.tom, pool.lena)
    van = Car { name: "White van", drivers: [tom.id] }
    sharing =
      Server.lists.update_car(tom.car, Edit.of(van, Car { ..van, drivers: [tom.id, lena.id] }))
    expect lena.parent.send(sharing) fails e and e.kind is :forbidden
    expect tom.parent.send(sharing).drivers.size == 2

    expect lena.parent.send(Server.lists.add_car(Car { name: "Bus", drivers: [tom.id] })) fails e
      and e.message == "You can only add a car that you drive."
    expect lena.parent.send(Server.lists.add_car(Car {
      name: "white van",
      drivers: [lena.id],
    })) fails e and e.field == "name"

    with_stranger = Car { name: "Bus", drivers: [lena.id, "nobody"] }
    expect lena.parent.send(Server.lists.add_car(with_stranger)) fails e and e.field == "drivers"
  })
}

// ## Through the page

test "the organizer sets up the school, a home and its children" with test_tabs {
  play(() => {
    tab = signed_in("admin").open_tab("/roster")
    tab.click("Edit school")
    tab.type("Name", "Hillside")
    tab.type("Time zone", "America/Chicago")
    tab.click("Save")
    expect tab.is_visible("Riding to Hillside, on America/Chicago time")

    tab.click("Add a home")
    tab.type("Name", "Chen home")
    tab.click("Save")
    for name in ["Mei", "Jun"] {
      tab.click("Add a child to Chen home")
      tab.type("Name", name)
      tab.click("Save")
    }

    tab.click("Edit Jun")
    tab.click("Needs a booster")
    tab.click("Save")
    expect tab.texts(css(".home li")) == ["Mei Needs a booster", "Jun"]

    tab.click("Add a home")
    tab.type("Name", "chen home")
    tab.click("Save")
    expect tab.is_visible("“Chen home” is already listed. Add a word to tell them apart.")
  })
}

test "a parent adds a car and shares it, and is offered nothing else to edit" with test_tabs {
  play(() => {
    tab = set_up().tom.parent.open_tab("/roster")
    expect tab.count(css("[aria-label^=Edit]")) == 1 and not tab.is_visible("Add a home")
    tab.click("Add a car")
    tab.type("Name", "Old Volvo")
    tab.click("Save")
    tab.click("Edit Old Volvo")
    tab.click("Lena")
    tab.click("Save")
    expect tab.texts(css(".car small")) == ["Priya", "Tom", "Lena", "Tom and Lena"]
  })
}
