// What people see before they're in the carpool.
import ./layout { Logo }
import ./sign_in { SignInForm }

pub view Welcome() {
  <main class="welcome">
    <div class="stack">
      <Logo/>
      <h1>"Where the Booster Seat Is"</h1>
      <p>
        "Plan the school run together. We follow each booster from car to car, and find the ride where a child would be without one."
      </p>
    </div>
    <SignInForm/>
  </main>
}

pub view Waiting() {
  // This brings the carpool's screen as soon as they're let in.
  task live { await Server.follow_changes() }

  <main class="flow narrow">
    <Logo/>
    <h1>"You're on the list"</h1>
    <p>
      "The plan says where children live and when they're picked up, so the organizer lets each parent in. Tell them that you've joined, and this page will open by itself."
    </p>
    <div><button on.click={Server.sign_out("/")}>"Sign out"</button></div>
  </main>
}
