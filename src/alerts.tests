import server/scenarios { checkpoint, last_as_reply, wait }
import ../share/trip { take_to }
import ./carpool { set_up }
import ./main { play }

with scenarios

test "a driver gets one email for all the rides that someone else's change leaves short" {
  play(() => {
    pool = set_up()
    planned = pool.pass_red_along()
    thursday = pool.lena.drives(4, :from_school, [pool.priya], [take_to(pool.red, "school")])
    since = checkpoint()
    _ = pool.priya.changes(planned[0], [take_to(pool.red, pool.tom.home)])
    _ = pool.tom.drives(2, :to_school, [pool.tom])
    wait(1m)

    // Priya's Wednesday is short too, but the editor has told her.
    expect since.outgoing_calls("MAIL priya@example.com").is_empty()
    sent = since.outgoing_calls("MAIL lena@example.com")
    expect sent.size == 1
    expect last_as_reply(sent).body.lines() == [
      "After a change by Priya, a child would be without a booster when you drive on:",
      "",
      "Tuesday, March 2 at 3:00 PM",
      "https://app.example/rides/{planned[1].id}",
      "",
      "Thursday, March 4 at 3:00 PM",
      "https://app.example/rides/{thursday.id}",
    ]
  })
}

test "nobody is emailed about a ride that's over" {
  play(() => {
    pool = set_up()
    planned = pool.pass_red_along()
    wait(48h)
    since = checkpoint()
    _ = pool.priya.changes(planned[0], [take_to(pool.red, pool.tom.home)])
    wait(1m)
    expect pool.flags().size == 2 and since.outgoing_calls("MAIL lena@example.com").is_empty()
  })
}
