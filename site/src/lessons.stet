// The school's seven lessons.
import ./tablet { Tablet }

// `capacity` is how many marks the clay holds. `answer` has the runs of the teacher's own signs,
// shortest first. They're the best that a long search found, which isn't to say the best there are.
pub data Lesson {
  key id: Text,
  title: Text,
  remark: Text,
  words: List<Text>,
  capacity: Int,
  answer: List<Text>,
}

// How a tablet fares with the teacher. One that fits earns the plain seal.
pub type Rating = too_long | fits | gold

pub fn Lesson.letter_count(self) -> Int {
  // It's the space that the lesson takes before any sign is invented.
  claim result == Tablet(@words, []).space()

  @words.sum(word => word.size)
}

pub fn Lesson.teachers_space(self) -> Int { Tablet(@words, @answer).space() }

pub fn Lesson.rating(self, space: Int) -> Rating {
  claim (result == :too_long) == (space > @capacity)

  // The seal is gold for a tablet that fits and is no longer than the teacher's own.
  claim (result == :gold) == (space <= @capacity and space <= Tablet(@words, @answer).space())

  if space > @capacity { return :too_long }
  if space > @teachers_space() { :fits } else { :gold }
}

pub fn words_in(text: Str) -> List<Text> { text.words().list().map(word => Text(word)) }

pub const curriculum: List<Lesson> = [
  Lesson {
    id: "1",
    title: "Night and morning",
    remark: "Find a run of letters that keeps coming back, and give it a sign.",
    words: words_in("""
      NIGHT LIGHT BRIGHT SIGHT RIGHT MIGHT FLIGHT TIGHT SING RING
      BRING SPRING MORNING EVENING STRING WING ROUND SOUND GROUND HOUND
      """),
    capacity: 72,
    answer: words_in("ING OUND IGHT RING"),
  },
  Lesson {
    id: "2",
    title: "The counting house",
    remark: "A long sign is cheap to define when a shorter sign sits inside it.",
    words: words_in("""
      CABLE COUNTRY PORTABLE VEGETABLE FOUNTAIN CURTAIN OBTAIN TABLE TABLET CONTAIN
      ACCOUNT ABLE MOUNT NOTABLE MOUNTAIN STABLE CERTAIN DISCOUNT COUNT COUNTABLE
      """),
    capacity: 81,
    answer: words_in("OUN ABLE TAIN COUNT TABLE"),
  },
  Lesson {
    id: "3",
    title: "Stars and sparks",
    remark: "Two signs can’t share a letter. When they overlap, one of them has to give way.",
    words: words_in("""
      CHARTING SPARK ARTIST ART STARING PARKING BARKING PART APART DARING
      PARK DEPART DARKEST STARTING SHARING STARE STARTLING MARKING SPARKLING STARTLE
      """),
    capacity: 82,
    answer: words_in("ST AR ART ING ARK PARK"),
  },
  Lesson {
    id: "4",
    title: "The drought",
    remark: "A sign that served you well at first may not earn its keep later. Flatten it.",
    words: words_in("""
      THROUGH GROUND BROUGHT DROUGHT ROUT ROW GROW PLANT GRANT ROUTE
      AROUND THOUGH OUT OUGHT TROUT BRAIN GROUT THROUGHOUT ROUND THROW
      """),
    capacity: 78,
    answer: words_in("TH OUT ROW OUGH ROUT ROUGH ROUND"),
  },
  Lesson {
    id: "5",
    title: "Thunder over the island",
    remark: "Never was there so much homework for so little clay. Build signs out of signs.",
    words: words_in("""
      LAND SENDING LANDER ISLAND WONDERING TENDING PENDING UNDERSTAND BLUNDER BLUNDERING
      BENDING PLUNDER STANDARD STANDING UNDERSTANDING STAND PLUNDERING THUNDERING LANDING LENDING
      """),
    capacity: 81,
    answer: words_in("ND ING LAND UNDER STAND ENDING LUNDER"),
  },
  Lesson {
    id: "6",
    title: "The river",
    remark: "The sign that saves the most today may stand in the way of two better ones.",
    words: words_in("""
      TOWER SLIVER POWER SHOWER SMALL CLOVER LOVER HOLLOW SWALLOW SWALLOWED
      LOWEST BELOW ALTER RIVER FALLING FOLLOW FOLLOWED LANTERN SHIVER PLOVER
      """),
    capacity: 92,
    answer: words_in("ER AL LOW OWER IVER LOVER OLLOW SWALLOW"),
  },
  Lesson {
    id: "7",
    title: "The examination",
    remark: "Every pupil reaches for the same four letters first. A scribe thinks again.",
    words: words_in("""
      DONATION PATIENT ATTENTION MENTION CONTENT RELATE CREATE STATION RATION EXTENT
      NATURE CREATION NOTIONAL INTENTION TENT NATION ESTATE NATIVE NOTION DONATE
      """),
    capacity: 93,
    answer: words_in("ON RE AT ENT ATE ION TENT ATION NOTION"),
  },
]
