import test_tabs { BrowserTab, css, wait }
import ../helpers { find_holder, open_flashing, set_study }

with test_tabs

fn lit(tab: BrowserTab) -> List<Text> { tab.texts(css("#picture .source:not(.dimmed) text")) }

test "the groups are listed, and the chosen one is lit on the head" {
  tab = open_flashing("C3 Cz C4", "C1 C2")
  expect tab.texts(css(".groups li")) == ["Group 1 S2", "Group 2 S1 S3"]
  expect tab.is_visible("3 sources in 2 groups")
  expect tab.is_visible("A scan is 1.5× as fast as one source at a time. No fewer groups would do.")
  expect lit(tab) == ["S2"]
  tab.click("Group 2 S1 S3")
  expect tab.count(css("#picture .channel:not(.dimmed)")) == 2
  expect tab.count(css("#picture .channel.dimmed[data-pair^=S2]")) == 2
  expect lit(tab) == ["S1", "S3"] and tab.count(css(".glow")) == 2
  tab.click("Regions")
  expect lit(tab).size == 3 and tab.count(css(".glow")) == 0
}

test "Play steps through the groups each second, until it's paused" {
  tab = open_flashing("C3 Cz C4", "C1 C2")
  tab.click("Play")
  wait(1100ms)
  expect lit(tab) == ["S1", "S3"]
  wait(1s)
  expect lit(tab) == ["S2"]
  tab.click("Pause")
  wait(1s)
  expect lit(tab) == ["S2"]
}

test "a smaller cap regroups the sources" {
  tab = open_flashing("C3 C2", "C1")
  expect tab.texts(css(".groups li")) == ["Group 1 S1 S2"]
  tab.click("48 cm, 1 channel")
  expect tab.texts(css(".groups li")) == ["Group 1 S1", "Group 2 S2"]
}

test "a study has the groups of its smallest cap, whichever size is chosen" {
  // C2 is 60.0 mm from C1 at 48 cm, and 62.5 mm at 50 cm.
  tab = open_flashing("C3 C2", "C1")
  set_study(tab, 50, 60)
  expect tab.texts(css(".groups li")) == ["Group 1 S1 S2"]
  expect tab.is_visible("Groups safe at 50 to 60 cm")

  set_study(tab, 48, 60)
  expect tab.texts(css(".groups li")) == ["Group 1 S1", "Group 2 S2"]
  expect tab.is_visible("Each source needs a turn of its own. No fewer groups would do.")
  expect tab.is_visible("Groups safe at 44 to 60 cm")
  expect tab.screen().contains("These groups are for caps of 48 to 60 cm.")
  expect tab.attribute(css("[data-size='56']"), "aria-pressed") == "true"
}

test "the lit group can be taken away while it's playing" {
  tab = open_flashing("C3 Cz", "C1")
  tab.click("Group 2 S2")
  tab.click("Play")
  for holder in ["Cz", "C3"] {
    find_holder(tab, holder)
    tab.click("Remove")
    wait(1s)
  }

  expect tab.is_visible("Add some sources to see which of them can flash together.")
}

test "the groups are only called the fewest if one detector shows that they are" {
  // Each two of these sources share a detector, but no detector is reached by all three.
  tab = open_flashing("FC1 FC2 CPz", "FCz C1 C2")
  expect tab.is_visible("3 sources in 3 groups")
  expect tab.texts(css(".summary small")) == ["Each source needs a turn of its own."]
}
