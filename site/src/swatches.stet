// Drawings of a shade.
import ../../share/tones { Swatch }
import ../../src/catalog { ShadeLabel }

pub view Dot(swatch: Swatch) {
  <span class="dot" style.background-color="{tones.color(swatch)}"></span>
}

// A glass bottle that's filled with the shade, on a backdrop that's tinted by it.
pub view BottlePicture(swatch: Swatch) {
  live color = tones.color(swatch)

  <div class="bottle-picture" style.background-color="{@color.with_alpha(56)}">
    <svg viewBox="0 0 60 124" aria-hidden="true">
      <ellipse cx="30" cy="119" rx="27" ry="3.5" fill="#000" opacity="0.14"/>
      <rect x="18" y="2" width="24" height="34" rx="3" fill="#2e2226"/>
      <rect x="21" y="5" width="3" height="28" rx="1.5" fill="#fff" opacity="0.18"/>
      <rect x="16" y="35" width="28" height="7" rx="1.5" fill="#c9a45f"/>
      <rect x="6" y="42" width="48" height="76" rx="8" fill="#fff" opacity="0.6"/>
      <rect x="9" y="45" width="42" height="67" rx="6" fill="{@color}"/>
      <rect x="13" y="50" width="4" height="54" rx="2" fill="#fff" opacity="0.3"/>
    </svg>
  </div>
}

// A small picture and a name, for the top of a card. `children` goes under the name.
pub view BottleHeading(shade: ShadeLabel, children: view()) {
  <div class="bottle-heading">
    <BottlePicture swatch={shade.swatch}/>
    <div>
      <h3>{shade.name}</h3>
      <p>{shade.product}</p>
      children()
    </div>
  </div>
}

// A line in a list of what's over and done with.
pub view PastRow(shade: ShadeLabel, outcome: Str, detail: Text? = none, children: view()) {
  <li>
    <Dot swatch={shade.swatch}/>
    <div>
      <b>{shade.name}</b>
      <small>{shade.product}</small>
      if detail is some(text) { <small class="detail">{text}</small> }
    </div>
    <span class="muted outcome">{outcome}</span>
    children()
  </li>
}
