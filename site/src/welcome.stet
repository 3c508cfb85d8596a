// What a visitor sees: how the swap works, and the form to sign in or join.
import ../../share/tones { Swatch }
import ./layout { Logo }
import ./sign_in { SignInForm }
import ./swatches { BottlePicture }

const lineup: List<Swatch> = ["#f0d2b6", "#dcb088", "#bd855a", "#8a5636", "#553121"]

pub view Welcome() {
  <main class="welcome">
    <div class="stack">
      <p class="row eyebrow"><Logo/>"The Wrong Shade Swap"</p>
      <h1>"Your wrong shade is someone's perfect match."</h1>
      <div class="lineup">
        for swatch in lineup { <BottlePicture swatch={swatch}/> }
      </div>
      <ol>
        <li><b>"Tell us what you wear."</b> " Your list is never shown to anyone."</li>
        <li>
          <b>"See what people like you wear."</b>
          " We match unopened bottles through the shades that you have in common."
        </li>
        <li><b>"Swap at the counter."</b> " Ask for a bottle, get a code, and pick it up."</li>
      </ol>
    </div>
    <SignInForm/>
  </main>
}
