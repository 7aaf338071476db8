// What's kept between visits.
import json { Json }
import ./signs { SignList }

// `best` is the fewest marks that the lesson has been handed in with.
pub data Work { list: SignList = SignList(), best: Int? = none }
pub Work is Json

// `work` is kept by the lesson's id, and `latest_homework` is the id of the last one that was set
// here.
pub data Satchel { work: Map<Text, Work> = Map(), latest_homework: Text = "" }
pub Satchel is Json

pub fn Satchel.work_on(self, id: Str) -> Work { @work.get(id) else Work {} }

pub fn Satchel.keep_signs(edit self, id: Str, list: SignList) {
  @work.get_or_insert(id, Work {}).list = list
}

pub fn Satchel.record(edit self, id: Str, space: Int) {
  edit work = @work.get_or_insert(id, Work {})
  work.best = min(space, work.best else space)
}
