fn touched(text: Str, run: Str) -> Text {
  var shown = ""
  for from in 0..text.size {
    span = Span { text, from, to: from + 1 }
    shown.add(if span.touches(run) { span.letters() } else { "." })
  }

  shown
}

expect touched("SINGING", "IN") == ".IN.IN."
expect touched("BANANAS", "ANA") == ".ANANA."
expect touched("RING", "RINGS") == "...."
expect touched("RING", "") == "...."

test "a span reaches to another in either direction, but not into another word" {
  (early, late) = (Span { text: "SPRING", from: 1, to: 2 }, Span { text: "SPRING", from: 3, to: 6 })
  expect early.reaching(late)?.letters() == "PRING" and late.reaching(early)?.letters() == "PRING"
  expect early.reaching(Span { text: "RING", from: 2, to: 3 }) is none
}
