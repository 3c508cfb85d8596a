// How a shade looks.
import colors

pub type Swatch = Text
  where it.size == 7 and it.starts_with("#") and colors.parse(it) is not none, "Choose a color."

pub table Undertone | label: Str {
  neutral           | "Neutral"
  cool              | "Cool"
  warm              | "Warm"
  olive             | "Olive"
}

pub fn color(swatch: Swatch) -> colors.Color {
  colors.parse(swatch) else panic("a Swatch is always a color")
}

// A sort key that puts fair shades before deep ones, as they stand on the counter. The weights are
// how bright each channel looks to the eye.
pub fn depth(swatch: Swatch) -> Int {
  shown = color(swatch)
  -(299 * Int(shown.red()) + 587 * Int(shown.green()) + 114 * Int(shown.blue()))
}
