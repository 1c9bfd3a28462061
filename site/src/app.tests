import test_tabs { css, open_tab }

with test_tabs

test "the flat map shows all the holders, and the head only those that face the viewer" {
  tab = open_tab("/")
  tab.click("Front")
  expect tab.count(css("[data-holder=Fpz]")) == 1 and tab.count(css("[data-holder=Oz]")) == 0
  tab.click("Flat map")
  expect tab.count(css("[data-holder]")) == 128
}
