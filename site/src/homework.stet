// A lesson made from someone's own words.
import unicode
import ./lessons { Lesson }
import ./search
import ./signs { SignList, longest_word }
import ./tablet { Tablet }

pub const words_a_lesson = 20

pub type Problem =
  | not_a_word(Text)
  | too_long(Text)
  | repeated(Text)
  | wrong_count(Int)
  | nothing_in_common

// Words may have commas or any white space between them. `unicode.words` would also split them at a
// byte order mark, which isn't white space.
pub fn split(text: Str) -> List<Text> {
  parts = unicode.split_where(text, c => c == ',' or c.is_space())
  parts.filter(part => not part.is_empty()).map(word => Text(word))
}

// Twenty different words, each of up to fourteen capital letters.
spec fn is_homework(words: [Text]) -> Bool {
  words.size == 20
    and words.all_distinct(word => word)
    and every word in words { word.size <= 14 and word.bytes.all(c => c is 'A'..='Z') }
}

fn read_words(text: Str) -> List<Text> {
  spec given = split(text).map(word => word.upper_ascii())
  claim succeeds == is_homework(given)
  claim if succeeds { result == given }

  var words = List<Text>()
  for typed in split(text) {
    word = typed.upper_ascii()
    if not word.bytes.all(c => c is 'A'..='Z') { fail Problem.not_a_word(typed) }
    if word.size > longest_word { fail Problem.too_long(word) }
    if words.has(word) { fail Problem.repeated(word) }
    words.push(word)
  }

  if words.size != words_a_lesson { fail Problem.wrong_count(words.size) }
  words
}

// The teacher tries the words first, and then cuts the clay a little larger than that took.
pub fn set_lesson(text: Str) -> Lesson {
  // The lesson doesn't fit as it's set, and there are signs with which it does.
  claim if succeeds {
    result.teachers_space() <= result.capacity < result.letter_count()
  }

  // It has the words that were given, and the teacher's signs are ones that a pupil could have.
  claim if succeeds {
    result.words == split(text).map(word => word.upper_ascii()) and is_homework(result.words)
  }

  claim if succeeds {
    any list: SignList { list.runs() == result.answer }
  }

  // The clay holds the teacher's count, and an eighth of what the teacher saved.
  claim if succeeds {
    result.capacity
      == result.teachers_space() + (result.letter_count() - result.teachers_space()) / 8
  }

  // Its work is saved under its own words. No school lesson or exercise has a comma in its id.
  claim if succeeds { result.id == result.words.join(",") and result.id.has(',') }

  words = read_words(text)
  answer = search.good_signs(words).runs()
  space = Tablet(words, answer).space()
  saving = words.sum(word => word.size) - space
  if saving <= 0 { fail Problem.nothing_in_common }
  Lesson {
    id: words.join(","),
    title: "Homework of your own",
    remark: "Send this page’s address to a friend, and they’ll get the same words and the same clay.",
    words,
    capacity: space + saving / 8,
    answer,
  }
}

// Returns none for the id of a school lesson or an exercise, and for one that a save has garbled.
pub fn from_id(id: Str) -> Lesson? {
  lesson = set_lesson(id) catch _ { return none }
  if lesson.id == id { lesson } else { none }
}

pub fn Problem.explain(self) -> Text {
  match self {
    :not_a_word(typed) =>
      "“{typed.first_bytes(30)}” has something in it besides the letters A to Z."
    :too_long(word) => "{word.first_bytes(30)} has more than {longest_word} letters."
    :repeated(word) => "{word} is there twice."
    :wrong_count(count) => "A lesson has {words_a_lesson} words, and this has {count}."
    :nothing_in_common => "No sign would save anything. Try words that have more in common."
  }
}
