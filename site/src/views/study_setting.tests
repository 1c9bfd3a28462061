import test_tabs { BrowserTab, css }
import ../helpers { open_layout, set_study, stored_plan }

with test_tabs

fn chosen(tab: BrowserTab) -> Text { tab.texts(css(".bars [aria-pressed=true] .size")).join(" ") }
fn marked(tab: BrowserTab) -> Text { tab.texts(css(".bars .in-study .size")).join(" ") }

test "setting a study moves the chosen size into it, and one Undo takes both back" {
  tab = open_layout("Fpz C3", "Fp1 C1")
  set_study(tab, 48, 52)
  expect tab.is_visible("Study of 48 to 52 cm") and chosen(tab) == "52"
  tab.click("Undo")
  expect stored_plan(tab).study is none and chosen(tab) == "56" and marked(tab) == ""
  expect tab.is_disabled("Undo")
  tab.click("Redo")
  tab.reload()
  expect tab.is_visible("Study of 48 to 52 cm") and chosen(tab) == "52"
}

test "changing a study and removing it are a step each" {
  tab = open_layout("", "")
  set_study(tab, 44, 46)
  tab.click("Change study")
  expect tab.value("Smallest cap") == "44" and tab.value("Largest cap") == "46"
  tab.click("Cancel")
  set_study(tab, 54, 60)
  tab.click("Remove study")
  expect chosen(tab) == "54" and marked(tab) == "" and tab.is_focused("Set a study")
  tab.click("Undo")
  expect marked(tab) == "54 56 58 60"
  tab.click("Undo")
  expect marked(tab) == "44 46" and chosen(tab) == "46"
}

test "a study can't be set unless its smallest cap is less than its largest" {
  tab = open_layout("", "")
  tab.click("Set a study")
  tab.type("Largest cap", each("52 cm", "44 cm"))
  expect tab.is_visible("The smallest has to be less than the largest.")
  expect tab.is_disabled("Set study")
  tab.click("Cancel")
  expect tab.is_disabled("Undo")
}

test "Escape leaves the study as it was" {
  tab = open_layout("", "")
  tab.click("Set a study")
  tab.type("Smallest cap", "44 cm")
  tab.press("escape")
  expect tab.count(css("dialog")) == 0 and tab.is_disabled("Undo") and tab.is_focused("Set a study")
}

test "only the study's sizes can be chosen, though the bars count all nine" {
  tab = open_layout("Fpz C3", "Fp1 C1")
  set_study(tab, 48, 52)
  expect tab.texts(css(".bars .count")).join(" ") == "1 1 1 2 2 2 2 2 2"
  expect marked(tab) == "48 50 52"
  expect tab.texts(css(".bars button:disabled .size")).join(" ") == "44 46 54 56 58 60"
  tab.click("48 cm, 1 channel")
  expect chosen(tab) == "48"
  for screen in ["Channels", "Diagram"] {
    tab.click(screen)
    expect tab.texts(css("[aria-label='Cap size'] option"))
      == ["48 cm cap", "50 cm cap", "52 cm cap"]
    expect tab.value("Cap size") == "48"
  }
}

test "a tab that hasn't heard of a study can't choose a size outside it" {
  tab = open_layout("", "")
  unheard = `{"size":48,"study":{"smallest":48,"largest":52},"layout":[]}`
  tab.store(:unsent, "plan", unheard, is_heard: false)
  tab.click("60 cm, 0 channels")
  expect stored_plan(tab).size == 52 and marked(tab) == "48 50 52"
}
