import calls { Seen }
import server/scenarios { checkpoint, kill, last_as_reply, set_peer, start, wait }
import ../share/ride { SeatPlan }
import ../share/trip { take_to }
import ./carpool { expect_all_four_emails, set_up }
import ./main { play }
import ./rides

with scenarios

test "a driver gets one email for all the rides that someone else's change leaves short" {
  play(() => {
    pool = set_up()
    planned = pool.pass_red_along()
    thursday = pool.lena.drives(4, :from_school, [pool.priya], [take_to(pool.red, "school")])
    since = checkpoint()
    _ = pool.priya.changes(planned[0], [take_to(pool.red, pool.tom.home)])
    _ = pool.tom.drives(2, :to_school, [pool.tom])
    wait(1m)

    // Priya's Wednesday is short too, but the editor has told her.
    expect since.outgoing_calls("MAIL priya@example.com").is_empty()
    sent = since.outgoing_calls("MAIL lena@example.com")
    expect sent.size == 1
    reason =
      "Red Graco won't be on the route. It's at a home, after Priya's ride on Tuesday, Mar 2."
    expect last_as_reply(sent).body.lines() == [
      "After a change by Priya, a child would be without a booster when you drive on:",
      "",
      "Tuesday, March 2 at 3:00 PM",
      reason,
      "https://app.example/rides/{planned[1].id}",
      "",
      "Thursday, March 4 at 3:00 PM",
      reason,
      "https://app.example/rides/{thursday.id}",
    ]
  })
}

test "nobody is emailed about a ride that's over" {
  play(() => {
    pool = set_up()
    planned = pool.pass_red_along()
    wait(48h)
    since = checkpoint()
    _ = pool.priya.changes(planned[0], [take_to(pool.red, pool.tom.home)])
    wait(1m)
    expect pool.flags().size == 2 and since.outgoing_calls("MAIL lena@example.com").is_empty()
  })
}

test "whether a ride is over goes by the school's clock" {
  play(() => {
    // Lena's ride ends at 15:30 on Tuesday. It's about to in the west, and just has in the east.
    (time_zone, later, emails) =
      each(("Pacific/Honolulu", 40h + 25m, 1), ("Asia/Tokyo", 21h + 35m, 0))
    pool = set_up()
    pool.move_school_to(time_zone)
    planned = pool.pass_red_along()
    wait(later)
    since = checkpoint()
    _ = pool.priya.changes(planned[0], [take_to(pool.red, pool.tom.home)])
    wait(1m)
    expect since.outgoing_calls("MAIL lena@example.com").size == emails
  })
}

test "a ride that goes from two short to one and back is flagged afresh" {
  play(() => {
    pool = set_up()
    (priya, tom, lena) = (pool.priya, pool.tom, pool.lena)
    _ = lena.drives(2, :from_school, [priya, tom], [SeatPlan { seat: pool.red }])
    since = checkpoint()
    bringing_red = priya.drives(2, :to_school, [priya], [take_to(pool.red, "school")])
    wait(1m)
    expect pool.flags().map(flag => flag.by) == [lena.id]
    expect since.outgoing_calls("MAIL lena@example.com").is_empty()

    priya.parent.send(Server.rides.cancel(Seen.of(bringing_red)))
    wait(1m)
    expect pool.flags().map(flag => flag.by) == [priya.id]
    expect since.outgoing_calls("MAIL lena@example.com").size == 1
  })
}

// ## Emails that have to wait

test "an email of each kind waits for the relay across a restart, and is sent once" {
  play(() => {
    (pool, since) = (set_up(), checkpoint())
    set_peer("smtp", :down)
    pool.cause_all_four_emails()
    flags = pool.flags()
    kill()
    set_peer("smtp", :ok)
    start([])
    wait(10m)
    expect_all_four_emails(since, "Tom", "Red Graco")
    expect flags.size == 1 and pool.flags() == flags

    sent = ["admin", "lena"].flat_map(name => since.outgoing_calls("MAIL {name}@example.com"))
    expect sent.map(email => email.header("subject")).sorted() == [
      "A handover of yours won't find its booster",
      "A ride has been canceled",
      "A ride of yours has a warning",
      "A ride of yours is short of a booster",
    ]
  })
}

test "the queues keep the names that earlier releases saved their emails under" {
  expect [Alerts.name, Misses.name, Cancellations.name] == ["alerts", "misses", "cancellations"]
}

test "an email that an earlier release left waiting goes without a reason" {
  saved = `{"driver":"d","changed_by":"Tom","rides":[{"id":"r","when":"Thursday, March 4 at 8:00 AM"}],"concern":"shortfall"}`
  expect json.decode_saved<Alert>(saved).text("https://app.example").lines() == [
    "After a change by Tom, a child would be without a booster when you drive on:",
    "",
    "Thursday, March 4 at 8:00 AM",
    "https://app.example/rides/r",
  ]
}
