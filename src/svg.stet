// The few SVG shapes that the picture needs. Their classes are styled in style.html.
import markup

pub data Spot { x: F64, y: F64 }

fn tenths(pixels: F64) -> Text { pixels.to_fixed(1).without_trailing_zeros() }

pub fn label(class: Str, x: F64, y: F64, words: Str) -> Html {
  "<text class='{class}' x='{tenths(x)}' y='{tenths(y)}'>{words}</text>\n"
}

// If it has a `width`, the viewer squeezes or stretches it to that.
pub fn sized_label(class: Str, x: F64, y: F64, words: Str, font_size: F64, width: F64?) -> Html {
  size = (font_size * 10.0).floor() / 10.0
  if width is some(pixels) {
    return "<text class='{class}' x='{tenths(x)}' y='{tenths(y)}' style='font-size: {size}px' textLength='{tenths(pixels)}' lengthAdjust='spacingAndGlyphs'>{words}</text>\n"
  }

  "<text class='{class}' x='{tenths(x)}' y='{tenths(y)}' style='font-size: {size}px'>{words}</text>\n"
}

pub fn rectangle(class: Str, x: F64, y: F64, width: F64, height: F64) -> Html {
  "<rect class='{class}' x='{tenths(x)}' y='{tenths(y)}' width='{tenths(width)}' height='{tenths(height)}'/>\n"
}

pub fn dot(class: Str, x: F64, y: F64) -> Html {
  "<circle class='{class}' cx='{tenths(x)}' cy='{tenths(y)}' r='3.5'/>\n"
}

fn coordinates(spots: [Spot]) -> Text {
  spots.map(spot => "{tenths(spot.x)},{tenths(spot.y)}").join(" ")
}

pub fn polyline(class: Str, spots: [Spot]) -> Html {
  if spots.is_empty() { return "" }
  "<polyline class='{class}' points='{coordinates(spots)}'/>\n"
}

pub fn polygon(class: Str, spots: [Spot]) -> Html {
  if spots.is_empty() { return "" }
  "<polygon class='{class}' points='{coordinates(spots)}'/>\n"
}

pub fn horizontal(class: Str, left: F64, right: F64, y: F64) -> Html {
  polyline(class, [Spot { x: left, y }, Spot { x: right, y }])
}

pub fn vertical(class: Str, x: F64, top: F64, bottom: F64) -> Html {
  polyline(class, [Spot { x, y: top }, Spot { x, y: bottom }])
}

pub fn moved_down(distance: F64, shapes: [Html]) -> Html {
  "<g transform='translate(0 {tenths(distance)})'>\n{shapes}</g>\n"
}
