// The first screen.
import ../../src/lists
import ./layout { Shell }

view WeekScreen() at "/" in Shell {
  live roster = await Server.lists.all()

  <main class="flow">
    <h1>"This week"</h1>
    <p class="empty">"The carpool has {@roster.homes.size.with_noun("home", "homes")} so far."</p>
  </main>
}
