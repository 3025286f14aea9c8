// The example in README.md, step by step.
import test_tabs { css }
import server/scenarios { wait }
import ./account { signed_in }
import ./main { play }

test "the README's example runs as shown, on any day of the week" with scenarios, test_tabs {
  play(() => {
    wait(24h * each(0..7))
    tab = signed_in("admin").open_tab("/")
    tab.click("Families")
    for (button, name) in [
      ("Add a home", "Shah home"),
      ("Add a child to Shah home", "Ada"),
      ("Add a car", "Green Subaru"),
    ] {
      tab.click(button)
      tab.type("Name", name)
      tab.click("Save")
    }

    tab.click("Boosters")
    tab.click("Add a booster")
    tab.type("Name", "Red Graco")
    tab.type("Where it starts the week of Mar 1", "At Shah home")
    tab.click("Save")

    for offer in ["Drive to school on Tuesday", "Drive from school on Tuesday"] {
      for target in ["Week", "Next week", offer, "Ada", "Take Red Graco", "Save"] {
        tab.click(target)
      }

      expect tab.texts(css(".sheet .badge")) == ["Ready"]
    }

    for target in ["Week", "Next week"] { tab.click(target) }
    tab.click(css(".ride-card", text: "8:00 AM Ready You Ada Red Graco"))
    expect tab.texts(css(".stops > li")).last() == "School Ada gets out Leave Red Graco"
    tab.click("Change Tuesday, Mar 9, to school")
    tab.type("What becomes of Red Graco", "Leave at Shah home")
    expect tab.is_visible("This would leave 1 other ride short")
    tab.click("Save")

    for target in ["Week", "Next week"] { tab.click(target) }
    tab.click(css(".ride-card.short"))
    expect tab.texts(css(".sheet .badge")) == ["Short"]
    expect tab.is_visible("Red Graco is collected too late, at Shah home.")

    tab.click("Plan a handover of Red Graco")
    tab.type("Time", "12:00")
    tab.click("Save")
    expect tab.texts(css(".sheet .badge")) == ["Ready"]
  })
}
