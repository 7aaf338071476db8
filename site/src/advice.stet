// What an older pupil would suggest. He has seen the teacher's signs, and each piece of advice
// brings the list one sign nearer to them, so following him never goes round in circles.
import ./appraisal
import ./lessons { Lesson }
import ./signs { SignList }
import ./tablet { Tablet }

pub type Advice = invent(run: Text) | flatten(run: Text) | nothing_to_add

pub fn advise(lesson: Lesson, list: SignList) -> Advice {
  if lesson.rating(Tablet(lesson.words, list.runs()).space()) == :gold { return :nothing_to_add }
  weakest = list.runs()
    .filter(run => not lesson.answer.has(run))
    .min_by(run => appraisal.worth(lesson.words, list, run))
  strongest =
    lesson.answer.filter(run => not list.has(run)).max_by(run => saving(lesson, list, run))

  match (weakest, strongest) {
    (some(stray), some(missing))
      if appraisal.worth(lesson.words, list, stray) > 0 and saving(lesson, list, missing) > 0 =>
        :invent(missing)
    (some(stray), _) => :flatten(stray)
    (none, some(missing)) => :invent(missing)
    (none, none) => :nothing_to_add
  }
}

fn saving(lesson: Lesson, list: SignList, run: Str) -> Int {
  match appraisal.forecast(lesson.words, list, run) {
    :change(_, in_words, in_definitions) => -(in_words + in_definitions)
    :refused(_) => 0
  }
}
