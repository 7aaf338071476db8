// The lesson that's open, and how it's written.
import ./lessons { lessons }
import ./tablet { Tablet }

pub live lesson = lessons[0]
pub live tablet = Tablet(@lesson.words, [])
pub live space = @tablet.space()
