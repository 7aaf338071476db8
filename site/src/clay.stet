// The bare clay. It's a drawing of its own, under the marks, so that the browser doesn't light its
// surface again whenever a mark moves.
import ./layout { cell_height, cell_width, columns, margin, width }

pub view Clay(capacity: Int, height: F64) {
  <svg class="clay" viewBox="0 0 {width} {height}" aria-hidden="true">
    <Surface/>
    <path class="slab" d={outline(capacity)} filter="url(#clay-surface)"/>
    <path class="ruling gleam" d={ruling(capacity)} transform="translate(0 1.3)"/>
    <path class="ruling" d={ruling(capacity)}/>
  </svg>
}

// Roughens the slab's edge, rounds it like a cushion, and lights its grain from the upper left.
view Surface() {
  <filter
    id="clay-surface"
    x="-5%"
    y="-8%"
    width="110%"
    height="116%"
    color-interpolation-filters="sRGB"
  >
    <feTurbulence type="fractalNoise" baseFrequency="0.022" numOctaves="4" seed="7" result="lumps"/>
    <feDisplacementMap
      in="SourceGraphic"
      in2="lumps"
      scale="9"
      xChannelSelector="R"
      yChannelSelector="G"
      result="rough"
    />
    <feGaussianBlur in="rough" stdDeviation="0.9" result="slab"/>
    <feGaussianBlur in="slab" stdDeviation="8" result="cushion"/>
    <feTurbulence type="fractalNoise" baseFrequency="0.04" numOctaves="5" seed="3" result="grain"/>
    <feComposite in="cushion" in2="grain" operator="arithmetic" k2="0.9" k3="0.06" result="relief"/>
    <feDiffuseLighting in="relief" surfaceScale="15" diffuseConstant="1.17" result="light">
      <feDistantLight azimuth="235" elevation="56"/>
    </feDiffuseLighting>
    <feComposite in="light" in2="slab" operator="arithmetic" k1="1"/>
  </filter>
}

// A slab with bulging sides. If its last row isn't whole, that corner has been broken off.
fn outline(capacity: Int) -> Text {
  (left, top, right) = (9.0, 10.0, width - 9.0)
  bottom = margin + F64(capacity.ceil_div(columns)) * cell_height + 20.0
  in_last_row = capacity % columns
  lower_right = if in_last_row == 0 {
    "Q{right + 8.0} {bottom / 2.0} {right} {bottom - 36.0} q-2 34 -36 36 Q{width / 2.0} {bottom + 10.0}"
  } else {
    break_x = margin + F64(in_last_row) * cell_width + 9.0
    break_y = bottom - cell_height
    span = right - break_x
    "Q{right + 8.0} {break_y / 2.0} {right} {break_y - 18.0} l-9 13 l{-span * 0.3} 7 l{-span * 0.25} -6"
      + " L{break_x + 16.0} {break_y + 2.0} l-11 9 l2 17 L{break_x - 6.0} {bottom + 2.0}"
      + " Q{(break_x + left) / 2.0} {bottom + 4.0}"
  }

  "M{left} {top + 36.0} q2 -34 36 -36 Q{width / 2.0} {top - 12.0} {right - 36.0} {top} q34 2 36 36 "
    + "{lower_right} {left + 36.0} {bottom} q-34 -2 -36 -36 Q{left - 8.0} {bottom / 2.0} {left} {top + 36.0}Z"
}

// A line above the first row, and one under each row for as far as it has room.
fn ruling(capacity: Int) -> Text {
  var path = ""
  for line in 0..=capacity.ceil_div(columns) {
    length = F64(min(columns, capacity - (line - 1) * columns)) * cell_width
    path.add("M{margin} {margin + F64(line) * cell_height}h{length}")
  }

  path
}
