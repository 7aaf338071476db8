import test_tabs { css, open_tab }
import ./play { invent, lift_last_wedge, marks_drawn, runs_listed, shape_listed }

with test_tabs

test "a hint points at two words, gives the run if asked, and goes once it's out of date" {
  tab = open_tab("/")
  tab.click("Ask an older pupil")
  expect tab.texts(css(".speech")) == ["“Look for 4 letters that NIGHT and LIGHT share.”"]
  tab.click("Show me")
  tab.press("enter")
  expect runs_listed(tab) == ["IGHT"] and tab.count(css(".speech")) == 0
  invent(tab, "GHT")
  tab.click("Ask an older pupil")
  expect tab.texts(css(".speech")) == ["“GHT isn’t earning its place. Flatten it.”"]
  tab.click("Lesson 2: The counting house")
  expect tab.count(css(".speech")) == 0
}

test "a sign that saves marks can still be in the way" {
  tab = open_tab("/?lesson=6")

  // OW saves three marks here, but none of the teacher's other signs saves any while it stays.
  invent(tab, "ER IVER LLOW LOVER OW SWALLOW")
  tab.click("Ask an older pupil")
  expect tab.has_text(css(".speech"), "OW saves 3, but it’s in the way")
}

test "a hint to flatten gives the same number as the sign list" {
  tab = open_tab("/?exercise=middling-44")
  invent(tab, "CKLE STIC ING ICKLE")
  tab.click("Ask an older pupil")
  expect marks_drawn(tab) == 93
  expect tab.texts(css(".speech"))
    == ["“STIC saves 13, but it’s in the way of something better. Flatten it.”"]
  expect tab.texts(css("li:has([aria-label='Flatten STIC']) .worth")) == ["saves 13"]
}

test "there's no more to learn once the tablet is as short as the teacher's" {
  tab = open_tab("/")
  invent(tab, "ING OUND IGHT RING")
  tab.click("Ask an older pupil")
  expect tab.texts(css(".speech"))
    == ["“I’ve nothing to teach you. The teacher’s own tablet is no shorter.”"]
}

test "a hint passes over two words that share other runs too" {
  tab = open_tab("/?lesson=4")
  invent(tab, "OUT ROW OUGH ROUT ROUGH ROUND")
  tab.click("Ask an older pupil")

  // THROUGH and THOUGH come first, but they also share OU, UG and GH.
  expect tab.texts(css(".speech")) == ["“Look for 2 letters that THOUGH and THROW share.”"]
  invent(tab, "TH")
  tab.click("Hand it in")
  expect tab.has_text(css(".judgment"), "108 letters in 76 marks")
  expect tab.count(css(".judgment .seal.gold")) == 1
}

test "a hint can point at a run that repeats within one word" {
  tab = open_tab("/?words=a,b,c,d,e,f,g,h,i,j,k,l,m,n,o,p,q,r,s,chachachacha")
  tab.click("Ask an older pupil")

  // HAC and ACH keep coming back too.
  expect tab.texts(css(".speech")) == ["“Look at the first 3 letters of CHACHACHACHA.”"]
}

test "with a full list, the hint is to flatten a poor sign, and goes when that's done" {
  tab = open_tab("/")
  invent(tab, "AA BB CC DD EE FF GG HH II JJ KK IGHT")
  tab.click("Ask an older pupil")
  expect marks_drawn(tab) == 120 and not tab.is_visible("Show me")
  expect tab.texts(css(".speech")) == ["“AA isn’t earning its place. Flatten it.”"]
  tab.click("Flatten AA")
  expect marks_drawn(tab) == 117 and tab.count(css(".speech")) == 0
}

test "a hint stays when a sign is only reshaped" {
  tab = open_tab("/")
  invent(tab, "IGHT")
  tab.click("Ask an older pupil")
  hint = "“Look for 3 letters that SING and RING share.”"
  expect tab.texts(css(".speech")) == [hint]
  lift_last_wedge(tab, "IGHT")
  expect shape_listed(tab, "IGHT").size == 3 and tab.texts(css(".speech")) == [hint]
}
