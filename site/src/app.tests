import test_tabs { css, open_tab }
import ./helpers { drawn_at, sensor_in }

with test_tabs

test "the flat map shows all the holders, and the head only those that face the viewer" {
  tab = open_tab("/")
  tab.click("Front")
  expect tab.count(css("[data-holder=Fpz]")) == 1 and tab.count(css("[data-holder=Oz]")) == 0
  tab.click("Flat map")
  expect tab.count(css("[data-holder]")) == 128
}

test "every screen fits a phone, where a tap places a sensor" {
  tab = open_tab("/")
  tab.resize(360, 740)
  (x, y) = drawn_at(tab, "CP4")
  tab.finger_down(css("#picture"), x, y)
  tab.finger_up()
  expect sensor_in(tab, "CP4") == "S10"
  for screen in ["Design", "Channels", "Cap sizes", "Diagram"] {
    tab.click(screen)
    expect not tab.overflows_horizontally(css("html"))
  }
}

test "no run of clicks and keys breaks the page" {
  set_time_limit(3m)
  simulate(only: [], () => open_tab("/").run_random_steps(40))
}
