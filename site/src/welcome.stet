// What a visitor sees, at any address, until they sign in.
import ./chart { Sketch }
import ./sign_in { SignInForm }

pub view Welcome() {
  <main class="welcome">
    <div class="stack">
      <p class="eyebrow">"For skippers in the Grenadines"</p>
      <h1>"Ask the Boat Just Back"</h1>
      <p class="muted">
        "Ask about the swell, the moorings or where to get water, and your question goes to the "
        "three boats that were there last. Every answer is stamped with the day that its writer left."
      </p>
      <SignInForm/>
    </div>
    <aside><Sketch/></aside>
  </main>
}
