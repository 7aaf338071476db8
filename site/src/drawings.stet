// The pupil's drawings: the shape that was last kept for each run of letters, in any lesson.
// It's saved apart from the satchel, where a tab that's still on an earlier version would drop it.
import json { Json }
import ./shapes { Shape }

pub type Drawings { by_run: Map<Text, Shape> = Map() }
pub Drawings is Json

pub fn Drawings.new() -> Drawings {
  claim every run: Text { result.get(run) is none }

  Drawings {}
}

// A drawing that can't be read is left out, so that it doesn't cost the pupil all the rest.
pub fn from_text(text: Str) -> Drawings? { json.try_decode<Drawings>(text) else try salvage(text) }

fn salvage(text: Str) -> Drawings? {
  saved = json.parse(text) catch _ { return none }
  var by_run = Map<Text, Shape>()
  for entry in try saved.at("by_run").as_object() {
    by_run[entry.name] = entry.value.decode<Shape>() catch _ { continue }
  }

  Drawings { by_run }
}

pub fn Drawings.get(self, run: Str) -> Shape? { @by_run.get(run) }

pub fn Drawings.remember(edit self, run: Str, shape: Shape) {
  claim @get(run) == shape
  claim every other: Text { other == run or @get(other) == (old self).get(other) }

  @by_run[run] = shape
}

pub fn Drawings.forget(edit self, run: Str) {
  claim @get(run) is none
  claim every other: Text { other == run or @get(other) == (old self).get(other) }

  _ = @by_run.swap_remove(run)
}
