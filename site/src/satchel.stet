// What's kept between visits.
import json { Json }
import ./lessons { Lesson }
import ./signs { SignList }
import ./tablet { Tablet }

// `best` is the fewest marks that the lesson has been handed in with.
data Work { list: SignList = SignList(), best: Int? = none }
Work is Json

// `work` is kept by the lesson's id. `latest_homework` is the id of the last homework that was set
// here, and `earlier_homework` has those before it.
pub type Satchel {
  work: Map<Text, Work> = Map(),
  pub readonly latest_homework: Text = "",
  earlier_homework: List<Text> = [],
}
  // Handing in is the only way to earn or change a seal.
  claim every method except [hand_in] {
    every id: Text { @work_on(id).best == (old self).work_on(id).best }
  }
  // Nothing else that's saved costs a lesson its signs.
  claim every method except [keep_signs] {
    every id: Text { @signs_for(id) == (old self).signs_for(id) }
  }
  // Homework that has been set is never forgotten, and only setting it makes it so.
  claim every method except [remember_homework] {
    every id: Text { @was_set(id) == (old self).was_set(id) }
  }

pub Satchel is Json

pub fn Satchel.new() -> Satchel {
  claim result.work.is_empty()

  Satchel {}
}

// A part that can't be read is left out, so that it doesn't cost the pupil all the rest.
pub fn from_text(text: Str) -> Satchel? { json.try_decode<Satchel>(text) else try salvage(text) }

fn salvage(text: Str) -> Satchel? {
  saved = json.parse(text) catch _ { return none }
  var work = Map<Text, Work>()
  for lesson in try saved.at("work").as_object() {
    list = lesson.value.at("list").decode<SignList>() catch _ { SignList() }
    work[lesson.name] = Work { list, best: lesson.value.at("best").as_int() }
  }

  var earlier_homework = List<Text>()
  for entry in saved.at("earlier_homework").as_list() else json.no_items {
    if entry.as_text() is some(id) { earlier_homework.push(id) }
  }

  Satchel { work, latest_homework: saved.at("latest_homework").as_text() else "", earlier_homework }
}

fn Satchel.work_on(self, id: Str) -> Work { @work.get(id) else Work {} }

pub fn Satchel.was_set(self, id: Str) -> Bool {
  not id.is_empty() and (id == @latest_homework or @earlier_homework.has(id))
}

pub fn Satchel.remember_homework(edit self, id: Str) {
  require not id.is_empty()
  claim every other: Text {
    @was_set(other) == (other == id or (old self).was_set(other))
  }

  previous = replace(edit @latest_homework, id)
  if not previous.is_empty() and not @earlier_homework.has(previous) {
    @earlier_homework.push(previous)
  }
}

// Every id that anything is saved for, once each.
pub fn Satchel.ids(self) -> List<Text> {
  claim every id: Text {
    if @was_set(id) or @work.has(id) { result.has(id) }
  }

  var found = @work.keys()
  for id in @earlier_homework + [@latest_homework] {
    if not id.is_empty() and not found.has(id) { found.push(id) }
  }

  found
}

pub fn Satchel.signs_for(self, id: Str) -> SignList { @work_on(id).list }

pub fn Satchel.keep_signs(edit self, id: Str, list: SignList) {
  claim @signs_for(id) == list
  claim every other: Text {
    other == id or @signs_for(other) == (old self).signs_for(other)
  }

  @work.get_or_insert(id, Work {}).list = list
}

// Saved text can say anything, so a count is ignored if the clay couldn't hold it, or if it's less
// than a mark for each word.
pub fn Satchel.best(self, lesson: Lesson) -> Int? {
  claim if result is some(marks) {
    marks == @work_on(lesson.id).best
      and 0 <= marks <= lesson.capacity
      and marks >= lesson.words.count(word => not word.is_empty())
  }

  marks = try @work_on(lesson.id).best
  if lesson.words.count(word => not word.is_empty()) <= marks <= lesson.capacity {
    marks
  } else {
    none
  }
}

// The marks are counted here, so that a caller can't hand in a count that no tablet has.
pub fn Satchel.hand_in(edit self, lesson: Lesson, list: SignList) {
  spec marks = Tablet(lesson.words, list.runs()).space()
  claim if marks > lesson.capacity { identical(self, old self) }
  claim if marks <= lesson.capacity {
    @best(lesson) == min(marks, (old self).best(lesson) else marks)
  }

  // No other lesson's seal is lost.
  claim every id: Text {
    id == lesson.id or @work_on(id).best == (old self).work_on(id).best
  }

  space = Tablet(lesson.words, list.runs()).space()
  if space > lesson.capacity { return }
  fewest = min(space, @best(lesson) else space)
  @work.get_or_insert(lesson.id, Work {}).best = fewest
}
