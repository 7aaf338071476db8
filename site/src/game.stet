// The lesson that's open, and the signs that it's written with.
import ./lessons { lessons }
import ./signs { SignList }
import ./tablet { Tablet }

pub live lesson = lessons[0]
pub var list = SignList()
pub live tablet = Tablet(@lesson.words, @list.runs())
pub live space = @tablet.space()

pub fn invent(run: Str) { @list.invent(run) }
