// Until it's upgraded, a store is traced just as an earlier release's was. So these scenes begin on
// a server that leaves that out.
import test_tabs { css }
import server/backend
import server/http
import server/saved_state
import server/scenarios { checkpoint, kill, set_peer, start, wait }
import ../share/handover { Errand }
import ../share/ride { day, week_before }
import ../share/trip { Spot }
import ./carpool { mail_to, set_up, wait_until }
import ./main { run_main, server_settings }
import ./people
import ./plans
import ./routes

with scenarios, test_tabs

fn either_release() -> u8 {
  if Env.get("RELEASE") == "new" { return run_main() }
  serve_without_upgrading() catch _ { return 1 }
  0
}

fn serve_without_upgrading() {
  with saved_state.Store = database.open(store_options) {
    people.add_first_organizer()
    http.serve(
      "127.0.0.1",
      scenarios.port,
      routes.config(),
      routes.identify,
      backend.error_response,
      store: database.upkeep(),
      router => routes.add(edit router),
    )
  }
}

fn play_from_earlier_release(scene: fn()) {
  scenarios.run(either_release, settings: server_settings(), scene)
}

fn restart_upgraded() {
  kill()
  start(["RELEASE=new"])
  wait(1m)
}

test "a week before the upgrade keeps the start that brought back a missing booster" {
  play_from_earlier_release(() => {
    pool = set_up()
    _ = pool.lose_on_friday()
    wait_until(15, "09:00")
    restart_upgraded()
    if each(false, true) {
      wait_until(22, "09:00")
      restart_upgraded()
    }

    tab = pool.tom.parent.open_tab("/?week=2027-03-08")
    expect tab.texts(css(".ride-card .badge")) == ["Done"]
    expect pool.tom.parent.send(Server.plans.outlook(day(15))).opening()[pool.red].spot
      == Spot.at("school")
  })
}

test "the week of the upgrade goes by the new rules, and its drivers are told" {
  play_from_earlier_release(() => {
    pool = set_up()
    id = pool.lose_on_friday()
    _ = pool.lena.hands_over(Errand { ..pool.toms_errand(8), from: :at("school") })
    wait_until(8, "07:00")
    expect pool.flags().is_empty()
    since = checkpoint()
    restart_upgraded()
    wait_until(15, "07:00")
    restart_upgraded()
    expect pool.priya.parent.open_tab("/rides/{id}").texts(css(".reasons li"))[1]
      == "Flagged when the app was upgraded."
    expect mail_to("priya", since).map(lines => lines[..4].list()) == [
      [
        "After a change by the app's upgrade, a child would be without a booster when you drive on:",
        "",
        "Monday, March 8 at 8:00 AM",
        "Red Graco won't be on the route. It's missing, as Tom said on Friday, Mar 5 at 9:00 AM.",
      ],
    ]

    expect mail_to("lena", since).map(lines => lines[2]) == ["Monday, March 8 at 7:00 PM"]
  })
}

test "a sighting only goes on overruling Out of use if it was before the week of the upgrade" {
  play_from_earlier_release(() => {
    pool = set_up()
    pool.lena.sees(pool.red, :at(pool.priya.home))
    pool.start_red(1, :out_of_use)
    _ = pool.take_ada_to_school(9)
    is_later = each(false, true)
    wait_until(if is_later { 8 } else { 7 }, "09:00")
    restart_upgraded()
    expect pool.readiness() == [is_later] and pool.flags().is_empty() == is_later

    tab = pool.lena.parent.open_tab("/boosters?week=2027-03-01")
    expect tab.count(css("path.seat-red")) == if is_later { 1 } else { 0 }
  })
}

test "a new carpool has the rules even in the week before its first start" {
  play_from_earlier_release(() => {
    restart_upgraded()
    pool = set_up()

    // That's 23:00 on Sunday, February 28.
    pool.move_school_to("Pacific/Honolulu")
    pool.lena.sees(pool.red, :at("school"))
    pool.set_start(pool.red, week_before(day(1)), :out_of_use)
    expect pool.lena.parent.open_tab("/boosters").texts(css(".journey header small"))[0]
      == "Now out of use"
  })
}

test "an email that was left waiting doesn't name a child either" {
  play_from_earlier_release(() => {
    pool = set_up()
    set_peer("smtp", :down)
    pool.rename_tom_and_red("Dad of Jane", "Jane's seat")
    pool.cause_all_four_emails()

    // The names were saved in full, as an earlier release would have saved them for Mary Jane.
    is_a_childs = each(true, false)
    if is_a_childs { pool.change_child(pool.priya, ada => ada.name = "Mary Jane") }
    kill()
    set_peer("smtp", :ok)
    since = checkpoint()
    start(["RELEASE=new"])
    wait(10m)
    sent = mail_to("admin", since) + mail_to("lena", since)
    tom = if is_a_childs { "Dad" } else { "Dad of Jane" }
    expect sent.size == 4 and sent.all(lines => lines[0].starts_with("After a change by {tom},"))
    expect sent[0][2] == "{tom}'s ride to school on Tuesday, March 2 at 8:00 AM"
    expect sent.flat_map(lines => lines).any(line => line.contains("Jane's seat")) != is_a_childs
  })
}
