import test_tabs { css, open_tab }
import ./play { invent }

with test_tabs

test "the gauge counts the definitions, and agrees with the marks that spill" {
  tab = open_tab("/")
  invent(tab, "IGHT ING")
  expect tab.texts(css(".count")) == ["75 marks, and room for 72. 3 too many"]
  expect tab.texts(css(".legend span")) == ["Definitions 9", "Words 66", "Teacher’s best 67"]
  expect tab.count(css(".spilled")) == 3 and tab.is_visible(css(".count .bad"))
  invent(tab, "OUND")
  expect tab.texts(css(".count strong")) == ["It fits, 4 to spare"]
  invent(tab, "XYZ")
  expect tab.texts(css(".count strong")) == ["It fits exactly"] and tab.count(css(".spilled")) == 0
  expect tab.is_visible(css(".count .good"))
}

test "the bar is drawn to the scale of the lesson's 106 letters" {
  tab = open_tab("/")
  invent(tab, "IGHT")
  tab.type("Invent a sign for", "ING")
  widths = ["track", "words", "definitions", "excess", "saving"].map(
    part => tab.attribute(css("rect.{part}"), "width") else ""
  )
  expect widths == ["67.9%", "82.1%", "4.7%", "14.2%", "11.3%"]
}
