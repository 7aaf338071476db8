// What a sign is worth. That's always found by writing the whole tablet both ways, since one sign
// can change how every other is used.
import ./shapes { Shape }
import ./signs { Refusal, Sign, SignList }
import ./tablet { Tablet }

// `in_words` and `in_definitions` are how much each part of the tablet would grow.
pub type Forecast = refused(Refusal) | change(sign: Sign, in_words: Int, in_definitions: Int)

// What would come of inventing a sign for these letters.
pub fn forecast(words: [Text], list: SignList, letters: Str, drawing: Shape? = none) -> Forecast {
  // It's refused exactly when inventing would be, and for the same reason.
  claim if result is :refused(refusal) {
    after_inventing(list, letters, drawing) == :refused(refusal)
  }

  // Otherwise it's the sign that inventing makes, and the change in each part and in the whole.
  claim if result is :change(sign, in_words, in_definitions) {
    after_inventing(list, letters, drawing) is :invented(longer)
      and longer.signs.has(sign)
      and sign.run == letters
      and written(words, longer).word_space() == written(words, list).word_space() + in_words
      and written(words, longer).definition_space()
        == written(words, list).definition_space() + in_definitions
  }

  claim if result is :change(_, in_words, in_definitions)
      and after_inventing(list, letters, drawing) is :invented(longer) {
    if written(words, list).space() returns before {
      if written(words, longer).space() returns after {
        after == before + in_words + in_definitions
      }
    }
  }

  // The page invents with the shape that it showed, and that makes the same signs.
  claim if result is :change(sign, _, _) {
    after_inventing(list, letters, sign.own_shape) == after_inventing(list, letters, drawing)
  }

  var longer = list
  longer.invent(letters, drawing) catch refusal { return :refused(refusal) }
  sign = longer.get(letters) else panic("a sign that was invented is in the list")
  (now, then) = (Tablet(words, list.runs()), Tablet(words, longer.runs()))
  :change(
    sign: sign,
    in_words: then.word_space() - now.word_space(),
    in_definitions: then.definition_space() - now.definition_space(),
  )
}

// How many more marks the tablet would take without this sign. A poor sign's worth is negative.
pub fn worth(words: [Text], list: SignList, run: Str) -> Int {
  claim written(words, after_flattening(list, run)).space() == written(words, list).space() + result

  var shorter = list
  shorter.flatten(run)
  Tablet(words, shorter.runs()).space() - Tablet(words, list.runs()).space()
}

// A drawing changes nothing but wedges: not a refusal, a pigment, or the runs that are counted.
pub proof fn drawings_are_only_for_show(list: SignList, letters: Str, drawing: Shape) {
  claim match (after_inventing(list, letters, drawing), after_inventing(list, letters, none)) {
    (:invented(drawn), :invented(plain)) => drawn.runs() == plain.runs()
      and drawn.signs.map(sign => sign.pigment) == plain.signs.map(sign => sign.pigment)
    (drawn, plain) => drawn == plain
  }
}

// The rest is for the claims, which can't call a method that edits. The code above doesn't use it,
// so that a slip there can't change what it's judged by.
type Outcome = refused(Refusal) | invented(SignList)

fn after_inventing(take list: SignList, letters: Str, drawing: Shape?) -> Outcome {
  list.invent(letters, drawing) catch refusal { return :refused(refusal) }
  :invented(list)
}

fn after_flattening(take list: SignList, run: Str) -> SignList {
  list.flatten(run)
  list
}

fn written(words: [Text], list: SignList) -> Tablet { Tablet(words, list.runs()) }
