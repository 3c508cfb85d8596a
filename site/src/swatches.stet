// Drawings of a shade.
import ../../share/tones { Swatch }

pub view Dot(swatch: Swatch) {
  <span class="dot" style.background-color="{tones.color(swatch)}"></span>
}
