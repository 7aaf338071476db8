// The keys for Undo and Redo.
import test_tabs { BrowserTab, css, open_tab }
import ./play { click_beside_dialog, invent, marks_drawn, runs_listed }

with test_tabs

const letters_box = "Invent a sign for"

test "a sign that was just typed can be taken back, and brought back, without leaving the box" {
  tab = open_tab("/")
  for run in ["IGHT", "ING"] {
    tab.type(letters_box, run)
    tab.press("enter")
  }

  expect marks_drawn(tab) == 75
  for (keys, marks) in [("ctrl+z", 87), ("ctrl+z", 106), ("ctrl+shift+z", 87)] {
    tab.press(keys)
    expect marks_drawn(tab) == marks and tab.is_focused(letters_box)
  }

  tab.type(letters_box, "OU")
  tab.press("ctrl+z")
  expect runs_listed(tab) == ["IGHT"] and marks_drawn(tab) == 87
}

// Everywhere that the keyboard can be, and whether the keys step through the signs from there.
table Place                | takes_steps: Bool {
  nowhere                  | true
  on_a_button              | true
  on_invent                | true
  in_empty_box             | true
  in_emptied_box           | true
  after_letters            | false
  after_a_space            | false
  in_help                  | false
  in_house                 | false
  in_reading               | false
  in_empty_form            | false
  beside_form              | false
  in_reshaping             | false
  on_a_tool_thats_disabled | false
}

fn go_to(tab: BrowserTab, place: Place) {
  match place {
    :nowhere => tab.click(css("h1"))
    :on_a_button => tab.focus("Ask an older pupil")
    :on_invent => {
      tab.type(letters_box, "SP")
      tab.focus("Invent")
    }
    :in_empty_box => tab.focus(letters_box)
    :in_emptied_box => {
      tab.type(letters_box, "SP")
      tab.press("escape")
    }
    :after_letters => tab.type(letters_box, "SP")
    :after_a_space => tab.type(letters_box, " ")
    :in_help => tab.click("How to play")
    :in_house => tab.click("The tablet house")
    :in_reading => tab.click("Hand it in")
    :in_empty_form => tab.click("Set your own homework")
    :beside_form => {
      tab.click("Set your own homework")
      click_beside_dialog(tab)
    }
    :in_reshaping => tab.click("Reshape ING")
    :on_a_tool_thats_disabled => for label in ["Reshape ING", "Smooth it over"] { tab.click(label) }
  }
}

test "the keys do what the buttons do, except while letters are being typed or a dialog is open" {
  set_time_limit(120s)
  place = Place.all[each(0..Place.all.size)]
  (keys, marks_after_step) = each(("ctrl+z", 75), ("ctrl+shift+z", 67))
  tab = open_tab("/")
  invent(tab, "IGHT ING OUND RING")
  tab.press_in("Ask an older pupil", "ctrl+z")
  go_to(tab, place)
  tab.press(keys)
  expect marks_drawn(tab) == if place.takes_steps { marks_after_step } else { 68 }
}
