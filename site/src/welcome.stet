// What a visitor sees.
import ../../share/load { Load }
import ./bike_picture { BikePicture }
import ./sign_in { SignInForm }

pub view Welcome() {
  <main class="welcome">
    <div class="stack">
      <div class="road"><BikePicture load={Load { seats: 3 }}/></div>
      <h1>"Who Needs the Loaner"</h1>
      <p>
        "The school run doesn't stop when your cargo bike does. Ask for a repair, tell us what you carry, and we'll look for a bike to lend you meanwhile."
      </p>
    </div>
    <SignInForm/>
  </main>
}
