// What a sign is worth. That's always found by writing the whole tablet both ways, since one sign
// can change how every other is used.
import ./signs { Refusal, Sign, SignList }
import ./tablet { Tablet }

// `words` and `definitions` are how much each part of the tablet would grow.
pub type Forecast = refused(Refusal) | change(sign: Sign, words: Int, definitions: Int)

// What would come of inventing a sign for these letters.
pub fn forecast(lesson: [Text], list: SignList, letters: Str) -> Forecast {
  var longer = list
  longer.invent(letters) catch refusal { return :refused(refusal) }
  sign = longer.get(letters) else panic("a sign that was invented is in the list")
  (now, then) = (Tablet(lesson, list.runs()), Tablet(lesson, longer.runs()))
  :change(
    sign: sign,
    words: then.word_space() - now.word_space(),
    definitions: then.definition_space() - now.definition_space(),
  )
}

// How many more marks the tablet would take without this sign. A poor sign's worth is negative.
pub fn worth(lesson: [Text], list: SignList, run: Str) -> Int {
  var shorter = list
  shorter.flatten(run)
  Tablet(lesson, shorter.runs()).space() - Tablet(lesson, list.runs()).space()
}
