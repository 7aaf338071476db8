// A page test can't see what color anything is drawn in, so these read the style sheets.
import ./signs { max_signs }

const page_styles: [u8] = embed "../style.css"
const glyph_styles: [u8] = embed "glyph.css"
const seal_styles: [u8] = embed "seal.css"

data Color { red: F64, green: F64, blue: F64 }

// The first color in the rule that has this selector, with each channel from 0 to 1.
fn color_of(styles: [u8], selector: Str) -> Color {
  (_, some(after)) = styles.cut_bytes("\n{selector} \{") else panic("{selector} has no rule")
  (_, some(digits)) = after.cut('}').0.cut('#') else panic("{selector} has no color")
  Color { red: channel(digits[..2]), green: channel(digits[2..4]), blue: channel(digits[4..6]) }
}

fn channel(digits: [u8]) -> F64 {
  F64(digits.utf8_lossy().parse_digits(16) else panic("not a color")) / 255.0
}

// This and `contrast` are as WCAG defines them.
fn Color.luminance(self) -> F64 {
  0.2126 * linear(@red) + 0.7152 * linear(@green) + 0.0722 * linear(@blue)
}

fn linear(value: F64) -> F64 {
  if value <= 0.04045 { value / 12.92 } else { ((value + 0.055) / 1.055).pow(2.4) }
}

fn contrast(light: Color, dark: Color) -> F64 {
  (light.luminance() + 0.05) / (dark.luminance() + 0.05)
}

fn distance(a: Color, b: Color) -> F64 {
  (a.red - b.red).hypot(a.green - b.green).hypot(a.blue - b.blue)
}

test "every pigment has a color of its own, on which the wedges stand out" {
  pigments = List.filled_by(max_signs, n => color_of(page_styles, ".pigment-{n}"))
  for pigment in pigments {
    expect pigments.count(other => distance(pigment, other) < 0.1) == 1
    expect contrast(pigment, color_of(glyph_styles, ".wedge")) >= 4.5
  }
}

test "the gold seal is gold, and is lighter than the plain one" {
  gold = color_of(seal_styles, ".gold .wax")
  expect gold.red > gold.green > 2.0 * gold.blue
  expect contrast(gold, color_of(seal_styles, ".wax")) >= 3.0
}
