// Every channel's number can be read. These tests measure what the browser has drawn.
import test_tabs { BoundingBox, BrowserTab, css }
import ../helpers { open_plan }
import ../rules/layout { Layout }

with test_tabs

fn open_diagram(saved: Plan) -> BrowserTab {
  tab = open_plan(saved)
  tab.click("Diagram")
  tab
}

fn crowded_temple() -> Plan {
  Plan {
    size: 44,
    layout: Layout.of("AFF4h AFF6h AFF2h FFC6h FFC4h", "F8 Fp2 FFT8h F2 AF4 F6 FFT10h F4 Fpz"),
  }
}

test "a number that would be half hidden is listed, and its channel is still drawn" {
  tab = open_diagram(crowded_temple())
  expect tab.texts(css(".listed-number")).has("10 S4–D4")
  expect not tab.texts(css(".channel-number")).has("10")
  expect tab.is_visible("Numbers that didn't fit") and tab.count(css(".channel-line")) == 13
}
