// What people see before they're in the carpool.
import ./layout { Logo }
import ./sign_in { SignInForm }

pub view Welcome() {
  <main class="welcome">
    <div class="stack">
      <Logo/>
      <h1>"Where the Booster Seat Is"</h1>
      <p>
        "Plan the school run together. We follow each booster from car to car, and find the ride where a child would be without one."
      </p>
    </div>
    <SignInForm/>
  </main>
}

// This is drawn inside the shell, which follows changes, so it goes as soon as they're let in.
pub view Waiting() {
  <main class="flow narrow">
    <h1>"You're on the list"</h1>
    <p>
      "The plan says where children live and when they're picked up, so the organizer lets each parent in. Tell them that you've joined, and this page will open by itself."
    </p>
  </main>
}
