import ./exercises { catalog }
import ./samples { middling_but }

fn after_middling(number: Int, left: [Int]) -> Text {
  next_exercise(middling_but(left), catalog[99 + number], catalog)?.lesson.id else "nothing"
}

test after_middling {
  50, [49, 53, 54] => "middling-53"
  50, [3, 49]      => "middling-3"
  99, [1, 100]     => "middling-100"
  100, [1, 99]     => "middling-1"
  50, [50]         => "nothing"
  100, []          => "nothing"
}
