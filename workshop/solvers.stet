// The two who try each list of words: the hasty pupil who decides its grade, and the teacher.
import /site/src/signs { max_signs }
import /site/src/tablet { Tablet }

// `runs` are shortest first, as a pupil's are.
pub data Attempt { runs: List<Text>, space: Int }

// He keeps inventing the sign that saves the most, and never flattens one.
pub fn hasty_pupil(words: [Text]) -> Attempt {
  runs = recurring_runs(words)
  var current = attempt(words, [])
  while current.runs.size < max_signs {
    run = runs.min_by(run => (attempt(words, adding(current.runs, run)).space, -run.size, run))
      else break
    next = attempt(words, adding(current.runs, run))
    if next.space >= current.space { break }
    current = next
  }

  current
}

// Unlike the teacher who sets homework, this one has time to try every swap, and to start afresh
// without each sign in turn.
pub fn teacher(words: [Text], start: Attempt) -> Attempt {
  runs = recurring_runs(words)
  var best = climb(words, start, runs)
  for banned in copy best.runs {
    detour = climb(words, attempt(words, []), without(runs, banned))
    found = climb(words, detour, runs)
    if cost(found) < cost(best) { best = found }
  }

  best
}

fn attempt(words: [Text], runs: [Text]) -> Attempt {
  ordered = runs.sorted_by(run => (run.size, run))
  Attempt { runs: ordered, space: Tablet(words, ordered).space() }
}

// A run that occurs only once costs more to define than it saves.
fn recurring_runs(words: [Text]) -> List<Text> {
  var uses = Map<Text, Int>()
  for word in words {
    for from in 0..word.size {
      for to in from + 2..=word.size { uses.get_or_insert(word[from..to], 0) += 1 }
    }
  }

  uses.keys().filter(run => uses[run] > 1)
}

fn climb(words: [Text], start: Attempt, runs: [Text]) -> Attempt {
  var current = start
  loop {
    next = neighbors(current.runs, runs).map(list => attempt(words, list)).min_by(cost)
      else return current
    if cost(next) >= cost(current) { return current }
    current = next
  }
}

fn cost(tried: Attempt) -> (Int, Int) { (tried.space, tried.runs.size) }

// Every list that comes of flattening one sign, adding one, or both.
fn neighbors(list: List<Text>, runs: [Text]) -> List<List<Text>> {
  shorter = list.map(run => without(list, run))
  var found = copy shorter
  for kept in shorter + [list] {
    if kept.size == max_signs { continue }
    for run in runs {
      if not list.has(run) { found.push(adding(kept, run)) }
    }
  }

  found
}

fn adding(runs: [Text], run: Text) -> List<Text> { runs + [run] }

fn without(runs: [Text], run: Str) -> List<Text> { runs.filter(other => other != run) }
