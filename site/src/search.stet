// Looks for good signs for any words. Finding the very best is a hard problem, so this only climbs
// until no single change helps, and then tries doing without each sign in turn.
//
// Homework's clay is worked out from this on every visit. So a change in what it finds would change
// the clay of links that have been sent, and could take away seals that were earned on them.
import ./signs { SignList, longest_word }
import ./tablet { Tablet }

// This keeps the search quick, even for long words that have hundreds of runs in common.
const max_candidates = 48

data Attempt { list: SignList, space: Int }

pub fn good_signs(words: [Text]) -> SignList {
  runs = candidates(words)
  var best = climb(words, SignList(), runs)
  for banned in best.list.runs() {
    var without = copy best.list
    without.flatten(banned)
    detour = climb(words, without, runs.filter(run => run != banned))
    if detour.space < best.space { best = climb(words, detour.list, runs) }
  }

  best.list
}

// The runs that might save something, with the most promising first.
fn candidates(words: [Text]) -> List<Text> {
  var uses = Map<Text, Int>()
  for word in words {
    for from in 0..word.size {
      for to in from + 2..=min(word.size, from + longest_word) {
        uses.get_or_insert(word[from..to], 0) += 1
      }
    }
  }

  var runs = uses.keys().filter(run => promise(run, uses[run]) > 0)
  runs.sort_by(run => -promise(run, uses[run]))

  // A run that overlaps itself promises too much, so the list goes on to one that really saves.
  plain = Tablet(words, []).space()
  needed = runs.find_where(run => Tablet(words, [run]).space() < plain).map(at => at + 1) else 0
  runs.truncate(max(max_candidates, needed))
  runs
}

// What a sign would save if it were the only one, and its uses never overlapped.
fn promise(run: Str, uses: Int) -> Int { uses * (run.size - 1) - (run.size + 1) }

fn climb(words: [Text], start: SignList, runs: [Text]) -> Attempt {
  var current = attempt(words, start)
  loop {
    next = neighbors(current.list, runs).map(list => attempt(words, list)).min_by(cost)
      else return current
    if cost(next) >= cost(current) { return current }
    current = next
  }
}

fn attempt(words: [Text], list: SignList) -> Attempt {
  Attempt { list, space: Tablet(words, list.runs()).space() }
}

// Of two lists that take the same space, the one with fewer signs is better.
fn cost(tried: Attempt) -> (Int, Int) { (tried.space, tried.list.signs.size) }

// Every list that has one sign fewer, or one more for one of these runs.
fn neighbors(list: SignList, runs: [Text]) -> List<SignList> {
  var found = List<SignList>()
  for run in list.runs() {
    var shorter = list
    shorter.flatten(run)
    found.push(shorter)
  }

  for run in runs {
    var longer = list
    longer.invent(run) catch _ { continue }  // It has that sign already, or it's full.
    found.push(longer)
  }

  found
}
