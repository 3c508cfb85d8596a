// What a visitor sees: how the swap works, and the form to sign in or join.
import ./layout { Logo }
import ./sign_in { SignInForm }

pub view Welcome() {
  <main class="welcome">
    <div class="stack">
      <p class="row eyebrow"><Logo/>"The Wrong Shade Swap"</p>
      <h1>"Your wrong shade is someone's perfect match."</h1>
      <ol>
        <li><b>"Tell us what you wear."</b> " Your list is never shown to anyone."</li>
        <li>
          <b>"See what people like you wear."</b>
          " We match unopened bottles through the shades that you have in common."
        </li>
        <li><b>"Swap at the counter."</b> " Ask for a bottle, get a code, and pick it up."</li>
      </ol>
    </div>
    <SignInForm/>
  </main>
}
