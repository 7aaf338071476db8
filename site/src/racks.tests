import test_tabs { BrowserTab, css, open_tab }
import ./play { enter_room, invent, runs_listed, set_homework }

with test_tabs

const rhymes = "HEAR,HEARD,HEART,HEARTH,EARTH,EARLY,EARN,LEARN,PEARL,SEARCH,"
  + "BEAR,PEAR,WEAR,TEAR,NEAR,DEAR,FEAR,CLEAR,YEAR,APPEAR"

const numbers = "ONE,TWO,THREE,FOUR,FIVE,SIX,SEVEN,EIGHT,NINE,TEN,"
  + "ELEVEN,TWELVE,THIRTEEN,FOURTEEN,FIFTEEN,SIXTEEN,SEVENTEEN,EIGHTEEN,NINETEEN,TWENTY"

fn homework_listed(tab: BrowserTab) -> List<Text> {
  enter_room(tab, "Homework")
  tab.texts(css(".homework a"))
}

fn expect_both_kept(tab: BrowserTab) {
  tab.visit("/")
  expect homework_listed(tab) == ["HEAR HEARD HEART sealed", "ONE TWO THREE begun"]
  expect tab.count(css(".homework .seal.fits")) == 1 and tab.is_visible("1 of 2 sealed, 0 gold")
  tab.click(css(".homework b", text: "HEAR HEARD HEART"))
  expect runs_listed(tab) == ["EAR"] and tab.is_visible("Teacher’s best 56")
  expect tab.texts(css(".count")) == ["57 marks, and room for 60. It fits, 3 to spare"]
  tab.click("The tablet house")
  expect tab.texts(css(".homework [aria-current]")) == ["HEAR HEARD HEART sealed, open now"]
  tab.click(css(".homework b", text: "ONE TWO THREE"))
  expect runs_listed(tab) == ["TEEN"]
  expect tab.texts(css(".count")) == ["96 marks, and room for 91. 5 too many"]
}

test "the house lists one's own homework and a friend's, and brings back their signs" {
  set_time_limit(120s)
  tab = open_tab("/")
  set_homework(tab, rhymes)
  invent(tab, "EAR")
  tab.click("Hand it in")
  tab.visit("/?words={numbers}")
  invent(tab, "TEEN")
  expect_both_kept(tab)
}

test "it does the same with what the page saved before there was a house" {
  tab = open_tab("/")
  text = `{"work":{"$rhymes":{"list":{"signs":[{"run":"EAR","pigment":0}]},"best":57},`
    + `"$numbers":{"list":{"signs":[{"run":"TEEN","pigment":0}]}}},"latest_homework":"$rhymes"}`
  tab.store(:local, "satchel", text.replace("$rhymes", rhymes).replace("$numbers", numbers))
  expect_both_kept(tab)
}

test "homework that was only set is listed once, in alphabetical order, and namesakes are told apart" {
  tab = open_tab("/")
  tab.store(:local, "satchel", `{"work":{},"latest_homework":"` + numbers + `"}`)
  spear = rhymes.replace("APPEAR", "SPEAR")
  for words in [spear, rhymes, "ACE,{numbers[4..]}", spear] { set_homework(tab, words) }
  tab.reload()
  expect homework_listed(tab) == [
    "ACE TWO THREE untouched",
    "{rhymes.replace(",", " ")} untouched",
    "{spear.replace(",", " ")} untouched, open now",
    "ONE TWO THREE untouched",
  ]
}

test "a friend's homework is listed only while it has signs or a seal" {
  (tab, other) = (open_tab("/"), open_tab("/?words={rhymes}"))
  expect homework_listed(tab) == []
  invent(other, "EAR")
  expect homework_listed(tab) == ["HEAR HEARD HEART begun"]
  other.click("Flatten all")
  expect homework_listed(tab) == []
  invent(other, homework.set_lesson(rhymes).answer.join(" "))
  other.click("Hand it in")
  other.press("escape")
  other.click("Flatten all")
  expect homework_listed(tab) == ["HEAR HEARD HEART gold"]
}

test "lessons, exercises and garbled ids aren't homework" {
  tab = open_tab("/")
  text =
    `{"work":{"1":{"best":70},"easy-1":{"best":90},"$lower":{"best":57}},"latest_homework":"A,B"}`
  tab.store(:local, "satchel", text.replace("$lower", rhymes.lower_ascii()))
  expect homework_listed(tab) == [] and tab.is_visible("1 of 100 sealed, 0 gold")
  expect tab.has_text(css(".house"), "There’s no homework here yet.")
}
