// Plays the page beside a plain model of the rules, which shares no code with it.
import random
import test_tabs { BrowserTab, css, open_tab }
import ./lessons { Lesson, curriculum }
import ./play { forecast, marks_drawn, runs_listed }

with test_tabs

type Move =
  | pick(line: Int, from: Int, length: Int)
  | copy_teacher
  | flatten(Int)
  | flatten_all
  | undo
  | redo
  | reload
  | hand_in

// `runs` are in the order that they were invented.
data Model {
  lesson: Lesson,
  runs: List<Text> = [],
  past: List<List<Text>> = [],
  future: List<List<Text>> = [],
  best: Int? = none,
}

// Tries every way to write the text.
pub fn fewest(text: Str, runs: [Text]) -> Int {
  if text.is_empty() { return 0 }
  var rest = fewest(text[1..], runs)
  for run in runs {
    if text.starts_with(run) { rest = min(rest, fewest(text[run.size..], runs)) }
  }

  rest + 1
}

pub fn without(runs: [Text], run: Str) -> List<Text> { runs.filter(other => other != run) }

fn Model.words(self, runs: [Text]) -> Int { @lesson.words.sum(word => fewest(word, runs)) }

pub fn definitions(runs: [Text]) -> Int { runs.sum(run => 1 + fewest(run, without(runs, run))) }

fn Model.space(self, runs: [Text]) -> Int { @words(runs) + definitions(runs) }

fn Model.change_to(edit self, runs: [Text]) {
  @past.push(@runs)
  @future.clear()
  @runs = runs
}

fn Model.can_hand_in(self) -> Bool { @space(@runs) < (@best else @lesson.capacity + 1) }

fn Model.invent(edit self, tab: BrowserTab, run: Text) {
  tab.type("Invent a sign for", run)
  is_refused = run.size < 2 or @runs.has(run) or @runs.size == 12
  expect tab.is_disabled("Invent") == is_refused
  if is_refused { return }

  longer = @runs + [run]
  expect forecast(tab)[..2].map(shown => shown.replace("−", "-").to_int())
    == [@words(longer) - @words(@runs), definitions(longer) - definitions(@runs)]
  tab.click("Invent")
  @change_to(longer)
}

fn Model.play(edit self, tab: BrowserTab, move: Move) {
  match move {
    :pick(line, from, length) => {
      word = @lesson.words[line]
      @invent(tab, word[from % word.size..].first_bytes(length))
    }
    :copy_teacher => for run in copy @lesson.answer { @invent(tab, run) }
    :flatten(number) => if not @runs.is_empty() {
      run = @runs[number % @runs.size]
      tab.click("Flatten {run}")
      @change_to(without(@runs, run))
    }
    :flatten_all => if not @runs.is_empty() {
      tab.click("Flatten all")
      @change_to([])
    }
    :undo => if @past.pop() is some(runs) {
      tab.click("Undo")
      @future.push(replace(edit @runs, runs))
    }
    :redo => if @future.pop() is some(runs) {
      tab.click("Redo")
      @past.push(replace(edit @runs, runs))
    }
    :reload => {
      tab.reload()
      @past.clear()
      @future.clear()
    }
    :hand_in => if @can_hand_in() {
      tab.click("Hand it in")
      expect tab.texts(css(".read")) == @lesson.words
      tab.click("Back to the tablet")
      @best = @space(@runs)
    }
  }
}

fn Model.expect_shown(self, tab: BrowserTab) {
  (space, listed) = (@space(@runs), @runs.sorted_by(run => run.size))
  expect runs_listed(tab) == listed and marks_drawn(tab) == space
  expect tab.count(css(".spilled")) == max(0, space - @lesson.capacity)
  expect tab.texts(css(".count b, .legend .key"))
    == ["{space}", "Definitions {definitions(@runs)}", "Words {@words(@runs)}"]
  expect tab.texts(css(".worth")) == listed.map(run => worth(@space(without(@runs, run)) - space))
  for word in @lesson.words {
    label = "{word}, {fewest(word, @runs).with_noun("mark", "marks")}"
    expect tab.is_visible(css("[aria-label='{label}']"))
  }

  expect tab.is_enabled("Undo") == not @past.is_empty()
  expect tab.is_enabled("Redo") == not @future.is_empty()
  expect tab.is_visible("Hand it in") == @can_hand_in()
  done = @best.map(marks => ", done in {marks} marks") else ""
  expect tab.is_visible("Lesson {@lesson.id}: {@lesson.title}{done}")
  is_gold = @best is some(marks) and marks <= @space(@lesson.answer)
  expect tab.count(css(".shelf .seal")) == if @best is none { 0 } else { 1 }
  expect tab.count(css(".shelf .seal.masterly")) == if is_gold { 1 } else { 0 }
}

fn worth(saving: Int) -> Text {
  if saving == 0 {
    "saves nothing"
  } else if saving > 0 {
    "saves {saving}"
  } else {
    "wastes {-saving}"
  }
}

fn play_beside_model(lesson: Lesson, moves: [Move]) -> Model {
  tab = open_tab("/?lesson={lesson.id}")
  var model = Model { lesson }
  model.expect_shown(tab)
  for move in moves {
    model.play(tab, move)
    model.expect_shown(tab)
  }

  model
}

// A tab is slow to open, so this plays one long game of each lesson and not hundreds of short ones.
test "the page agrees with the model through random play" {
  set_time_limit(120s)
  number = each(0..curriculum.size)
  var dice = random.new(u64(number)), moves = List<Move>()
  for _ in 0..40 {
    moves.push(match dice.below(16) {
      0..=4 => :pick(dice.below(20), dice.below(14), 2 + dice.below(5))
      5..=7 => :flatten(dice.below(12))
      8 | 9 => :hand_in
      10 | 11 => :undo
      12 => :redo
      13 => :copy_teacher
      14 => :flatten_all
      else => :reload
    })
  }

  _ = play_beside_model(curriculum[number], moves)
}

test "the page agrees with the model through a game that has every kind of move" {
  set_time_limit(120s)
  model = play_beside_model(curriculum[0], [
    :pick(2, 0, 3), :copy_teacher, :hand_in, :pick(0, 0, 5), :hand_in, :undo, :undo, :redo,
    :flatten(0), :hand_in, :flatten_all, :undo, :reload, :copy_teacher,
  ])
  expect model.best == 67
}

test "the page agrees with the model when the list is full" {
  set_time_limit(120s)
  picks = List.filled_by(16, line => Move.pick(line, 0, 4))
  expect play_beside_model(curriculum[6], picks).runs.size == 12
}
