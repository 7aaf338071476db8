// A plain model of the rules, which shares no code with the page. It counts marks by trying every
// way, has a hasty pupil of its own, and is played beside the page.
import random
import test_tabs { BrowserTab, css, open_tab }
import ./lessons { Lesson, curriculum }
import ./play { draw, forecast, marks_drawn, runs_listed, shape_listed, shape_offered }
import ./samples { hook, post, roof }
import ./shapes { Shape, stock }

with test_tabs

// Tries every way to write the text.
fn fewest(text: Str, runs: [Text]) -> Int {
  if text.is_empty() { return 0 }
  var rest = fewest(text[1..], runs)
  for run in runs {
    if text.starts_with(run) { rest = min(rest, fewest(text[run.size..], runs)) }
  }

  rest + 1
}

pub fn without(runs: [Text], run: Str) -> List<Text> { runs.filter(other => other != run) }

fn definitions(runs: [Text]) -> Int { runs.sum(run => 1 + fewest(run, without(runs, run))) }

pub fn space(words: [Text], runs: [Text]) -> Int {
  words.sum(word => fewest(word, runs)) + definitions(runs)
}

// A new sign can only shorten the words that have its letters.
pub fn saving(words: [Text], runs: [Text], run: Text) -> Int {
  touched = words.filter(word => word.contains(run))
  space(touched, runs) - space(touched, runs + [run])
}

// Every run in the words that has no sign yet. A sign for any other letters could never be used.
pub fn new_runs(words: [Text], runs: [Text]) -> List<Text> {
  var seen = Set.of(runs), found = List<Text>()
  for word in words {
    for from in 0..word.size {
      for to in from + 2..=word.size {
        if seen.add(word[from..to]) { found.push(word[from..to]) }
      }
    }
  }

  found
}

// The hasty pupil's signs, in the order that he invents them.
pub fn hasty_signs(words: [Text]) -> List<Text> {
  var runs = List<Text>()
  while runs.size < 12 {
    best =
      new_runs(words, runs).min_by(run => (-saving(words, runs, run), -run.size, run)) else break
    if saving(words, runs, best) <= 0 { break }
    runs.push(best)
  }

  runs
}

fn hasty_on_lesson(number: Int) -> (Text, Int) {
  words = curriculum[number - 1].words
  runs = hasty_signs(words)
  (runs.join(" "), space(words, runs))
}

test hasty_on_lesson {
  1 => ("IGHT ING OUND RING", 67)
  2 => ("TABLE OUNT AIN ABLE COUNT TAIN", 79)
  5 => ("NDING UNDER AND ING STAND ENDING NDER LUNDER", 82)
}

type Move =
  | pick(line: Int, from: Int, length: Int)
  | copy_teacher
  | flatten(Int)
  | flatten_all
  | draw(Int, Shape)
  | forget(Int)
  | undo
  | redo
  | reload
  | hand_in

data Invented { run: Text, pigment: Int, shape: Shape }

// `signs` are in the order that they were invented.
data Model {
  lesson: Lesson,
  signs: List<Invented> = [],
  past: List<List<Invented>> = [],
  future: List<List<Invented>> = [],
  best: Int? = none,
  drawings: Map<Text, Shape> = Map(),
}

fn Model.runs(self) -> List<Text> { @signs.map(sign => sign.run) }

fn Model.words(self, runs: [Text]) -> Int { @lesson.words.sum(word => fewest(word, runs)) }

fn Model.space(self, runs: [Text]) -> Int { space(@lesson.words, runs) }

fn Model.change_to(edit self, signs: [Invented]) {
  @past.push(@signs)
  @future.clear()
  @signs = signs
}

fn Model.can_hand_in(self) -> Bool { @space(@runs()) < (@best else @lesson.capacity + 1) }

fn Model.invent(edit self, tab: BrowserTab, run: Text) {
  tab.type("Invent a sign for", run)
  is_refused = run.size < 2 or @runs().has(run) or @signs.size == 12
  expect tab.is_disabled("Invent") == is_refused
  if is_refused { return }

  longer = @runs() + [run]
  expect forecast(tab)[..2].map(shown => shown.replace("−", "-").to_int())
    == [@words(longer) - @words(@runs()), definitions(longer) - definitions(@runs())]

  var pigment = 0
  while @signs.any(sign => sign.pigment == pigment) { pigment += 1 }
  shape = match @drawings.get(run) {
    some(drawing) if not @signs.any(sign => sign.shape == drawing) => copy drawing
    else => stock[pigment]
  }

  expect shape_offered(tab, run) == shape
  tab.click("Invent")
  @change_to(@signs + [Invented { run, pigment, shape }])
}

fn Model.draw(edit self, tab: BrowserTab, place: Int, shape: Shape) {
  run = copy @signs[place].run
  draw(tab, run, shape)
  is_taken = @signs.any(sign => sign.run != run and sign.shape == shape)
  expect tab.is_disabled("Keep this shape") == is_taken
  tab.click(if is_taken { "Cancel" } else { "Keep this shape" })
  if is_taken { return }

  @drawings[run] = shape
  var reshaped = copy @signs
  reshaped[place].shape = shape
  if reshaped != @signs { @change_to(reshaped) }
}

fn Model.forget(edit self, tab: BrowserTab, run: Text) {
  tab.click("Reshape {run}")
  is_remembered = @drawings.swap_remove(run) is not none
  expect tab.is_visible("Forget my drawing") == is_remembered
  tab.click(if is_remembered { "Forget my drawing" } else { "Cancel" })
}

fn Model.play(edit self, tab: BrowserTab, move: Move) {
  match move {
    :pick(line, from, length) => {
      word = @lesson.words[line]
      @invent(tab, word[from % word.size..].first_bytes(length))
    }
    :copy_teacher => for run in copy @lesson.answer { @invent(tab, run) }
    :flatten(number) => if not @signs.is_empty() {
      run = @runs()[number % @signs.size]
      tab.click("Flatten {run}")
      @change_to(@signs.filter(sign => sign.run != run))
    }
    :draw(number, shape) => if not @signs.is_empty() { @draw(tab, number % @signs.size, shape) }
    :forget(number) => if not @signs.is_empty() { @forget(tab, @runs()[number % @signs.size]) }
    :flatten_all => if not @signs.is_empty() {
      tab.click("Flatten all")
      @change_to([])
    }
    :undo => if @past.pop() is some(signs) {
      tab.click("Undo")
      @future.push(replace(edit @signs, signs))
    }
    :redo => if @future.pop() is some(signs) {
      tab.click("Redo")
      @past.push(replace(edit @signs, signs))
    }
    :reload => {
      tab.reload()
      @past.clear()
      @future.clear()
    }
    :hand_in => if @can_hand_in() {
      tab.click("Hand it in")
      expect tab.texts(css(".read")) == @lesson.words
      tab.click("Back to the tablet")
      @best = @space(@runs())
    }
  }
}

fn Model.expect_shown(self, tab: BrowserTab) {
  (total, listed) = (@space(@runs()), @runs().sorted_by(run => run.size))
  expect runs_listed(tab) == listed and marks_drawn(tab) == total
  expect tab.count(css(".spilled")) == max(0, total - @lesson.capacity)
  expect tab.texts(css(".count b, .legend .key"))
    == ["{total}", "Definitions {definitions(@runs())}", "Words {@words(@runs())}"]
  expect tab.texts(css(".worth")) == listed.map(run => worth(@space(without(@runs(), run)) - total))
  for word in @lesson.words {
    label = "{word}, {fewest(word, @runs()).with_noun("mark", "marks")}"
    expect tab.is_visible(css("[aria-label='{label}']"))
  }

  for sign in @signs {
    expect shape_listed(tab, sign.run) == sign.shape
    expect tab.name_of(css(".reshape .pigment-{sign.pigment}")) == "the sign for {sign.run}"
  }

  expect tab.is_enabled("Undo") == not @past.is_empty()
  expect tab.is_enabled("Redo") == not @future.is_empty()
  expect tab.is_visible("Hand it in") == @can_hand_in()
  done = @best.map(marks => ", done in {marks} marks") else ""
  expect tab.is_visible("Lesson {@lesson.id}: {@lesson.title}{done}")
  is_gold = @best is some(marks) and marks <= @space(@lesson.answer)
  expect tab.count(css(".shelf .seal")) == if @best is none { 0 } else { 1 }
  expect tab.count(css(".shelf .seal.gold")) == if is_gold { 1 } else { 0 }
}

fn worth(saved: Int) -> Text {
  if saved == 0 { "saves nothing" } else if saved > 0 { "saves {saved}" } else { "wastes {-saved}" }
}

fn play_beside_model(lesson: Lesson, moves: [Move]) -> Model {
  tab = open_tab("/?lesson={lesson.id}")
  var model = Model { lesson }
  model.expect_shown(tab)
  for move in moves {
    model.play(tab, move)
    model.expect_shown(tab)
  }

  model
}

// A tab is slow to open, so this plays one long game of each lesson and not hundreds of short ones.
test "the page agrees with the model through random play" {
  set_time_limit(240s)
  number = each(0..curriculum.size)
  var dice = random.new(u64(number)), moves = List<Move>()
  for _ in 0..40 {
    moves.push(match dice.below(16) {
      0..=4 => :pick(dice.below(20), dice.below(14), 2 + dice.below(5))
      5..=7 => :flatten(dice.below(12))
      8 | 9 => :hand_in
      10 | 11 => :undo
      12 => :redo
      13 => :copy_teacher
      14 => :flatten_all
      else => :reload
    })
  }

  _ = play_beside_model(curriculum[number], moves)
}

// There are few runs and fewer shapes, so that drawings are used again, and sometimes clash.
test "the page agrees with the model through random play with drawings" {
  set_time_limit(240s)
  var dice = random.new(u64(each(0..3))), moves = List<Move>()
  for _ in 0..40 {
    moves.push(match dice.below(16) {
      0..=2 => :copy_teacher
      3..=7 => :draw(dice.below(12), [post, roof, hook][dice.below(3)])
      8 => :forget(dice.below(12))
      9 | 10 => :flatten(dice.below(12))
      11 => :flatten_all
      12 => :undo
      13 => :redo
      14 => :hand_in
      else => :reload
    })
  }

  expect not play_beside_model(curriculum[0], moves).drawings.is_empty()
}

test "the page agrees with the model through a game that has every kind of move" {
  set_time_limit(120s)
  model = play_beside_model(curriculum[0], [
    :pick(2, 0, 3), :copy_teacher, :hand_in, :pick(0, 0, 5), :hand_in, :undo, :undo, :redo,
    :flatten(0), :hand_in, :flatten_all, :undo, :reload, :copy_teacher, :draw(0, post),
    :draw(1, hook), :forget(1), :flatten_all, :copy_teacher,
  ])
  expect model.best == 67
}

test "the page agrees with the model when the list is full" {
  set_time_limit(120s)
  picks = List.filled_by(16, line => Move.pick(line, 0, 4))
  expect play_beside_model(curriculum[6], picks).signs.size == 12
}
