// Steps and readings that the page tests share.
import json
import test_tabs { BrowserTab, TestFile, css, open_blank_tab, wait }
import ./rules/layout { Layout }
import ./rules/plan { Plan }

pub fn open_plan(saved: Plan) -> BrowserTab {
  tab = open_blank_tab()
  tab.resize(1280, 800)
  tab.visit("/")
  tab.store(:unsent, "plan", json.encode(saved))
  tab.reload()
  tab
}

pub fn stored_plan(tab: BrowserTab) -> Plan {
  json.try_decode<Plan>(tab.stored(:unsent, "plan") else "") else panic("a plan is stored")
}

// Opens a 56 cm cap that has these sensors, on the flat map, where all of them show.
pub fn open_layout(sources: Str, detectors: Str) -> BrowserTab {
  tab = open_plan(Plan { layout: Layout.of(sources, detectors) })
  tab.click("Flat map")
  tab
}

// Opens such a cap with the Flashing panel showing.
pub fn open_flashing(sources: Str, detectors: Str) -> BrowserTab {
  tab = open_layout(sources, detectors)
  tab.click("Flashing")
  tab
}

// The tab's label ends with the number of warnings, if there are any.
pub fn show_checks(tab: BrowserTab) { tab.click(css("aside [role=tab]", showing: "Checks")) }

pub fn choose(tab: BrowserTab, menu: Str, item: Str) {
  tab.click(menu)
  tab.click(item)
}

pub fn set_study(tab: BrowserTab, smallest: Int, largest: Int) {
  tab.click(css("#set-study"))
  tab.type("Smallest cap", "{smallest} cm")
  tab.type("Largest cap", "{largest} cm")
  tab.click("Set study")
}

// The one message that's showing.
pub fn message(tab: BrowserTab) -> Text {
  [toast] = tab.texts(css(".toast")) else panic("there's one message")
  toast.replace(" ×", "")
}

// Waits for as long as any message lasts.
pub fn let_messages_go() { wait(1m) }

pub type Delivery = chosen | dropped

// Hands the page a file called plan.json, and gives the message that follows.
pub fn open_file(tab: BrowserTab, text: Str, how: Delivery = :chosen) -> Text {
  let_messages_go()
  tab.add_file("plan.json", "application/json", text.bytes)
  match how {
    :chosen => tab.type(css("input[type=file]"), "plan.json")
    :dropped => tab.drop_files(css("#picture"), ["plan.json"])
  }

  message(tab)
}

// Clicks a button, and gives the one file that it downloads.
pub fn download(tab: BrowserTab, button: Str) -> TestFile {
  before = tab.downloads().size
  tab.click(button)
  files = tab.downloads()
  expect files.size == before + 1
  files[before]
}

pub fn find_holder(tab: BrowserTab, name: Str) {
  tab.type("Find a holder", name)
  tab.press("enter")
}

// The label of the sensor that's drawn in a holder, or "" if there's none.
pub fn sensor_in(tab: BrowserTab, holder: Str) -> Text {
  tab.texts(css("#picture .sensor[data-at={holder}] text")).join(" ")
}

// The figure under a title at the top of the sidebar, such as "9 of 16" under "Sources".
pub fn total(tab: BrowserTab, title: Str) -> Text {
  place = tab.texts(css(".totals dt")).find(title) else panic("no total has this title")
  tab.texts(css(".totals dd"))[place]
}

pub fn drawn_channels(tab: BrowserTab) -> Int { tab.count(css("#picture .channel")) }

pub fn drawn_gaps(tab: BrowserTab) -> Int {
  (tab.attribute(css(".gaps"), "d") else "").split('M').list().size - 1
}

pub fn drawn_at(tab: BrowserTab, holder: Str) -> (F64, F64) {
  position_of(tab, css("[data-holder={holder}]"))
}

// Where a group of shapes has been moved to, in its picture's units.
pub fn position_of(tab: BrowserTab, target: Str) -> (F64, F64) {
  transform = tab.attribute(target, "transform") else ""
  words = transform.replace("translate(", "").replace(")", "").split(' ').list()
  [x, y] = words.filter_map(word => word.to_float()) else panic("it has a position")
  (x, y)
}

// Moves the pointer to a holder, or a little to the right of it.
pub fn point_to(tab: BrowserTab, holder: Str, beside: F64 = 0.0) {
  (x, y) = drawn_at(tab, holder)
  tab.point_at(css("#picture"), x + beside, y)
}

pub fn click_holder(tab: BrowserTab, holder: Str, beside: F64 = 0.0) {
  point_to(tab, holder, beside: beside)
  tab.pointer_down()
  tab.pointer_up()
}
