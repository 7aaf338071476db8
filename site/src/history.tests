// An address that's reached by Back or Forward shows what it shows when it's loaded.
import test_tabs { BrowserTab, css, open_tab, role }
import ./play { invent, title }

with test_tabs

test "going Back to a broken link opens the form again, and going Forward closes it" {
  tab = open_tab("/?words=cat,bat")
  tab.click("Cancel")
  tab.click("Lesson 2: The counting house")
  tab.back()
  expect tab.texts(role(:alert)) == ["A lesson has 20 words, and this has 2."]
  expect tab.value("Your words") == "cat bat" and title(tab) == "Night and morning"
  tab.forward()
  expect title(tab) == "The counting house" and tab.count(css("dialog, [role=alert]")) == 0
}
