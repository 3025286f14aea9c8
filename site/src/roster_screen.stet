// The lists of what the carpool is made of.
import ../../share/roster { listed }
import ../../src/lists
import ./layout { Shell }

view RosterScreen() at "/roster" in Shell {
  live roster = await Server.lists.all()

  <title>"Families"</title>
  <main class="flow">
    <h2>"Homes"</h2>
    <ul class="list">
      for home in listed(@roster.homes) { <li>{home.details.name}</li> }
    </ul>
  </main>
}
