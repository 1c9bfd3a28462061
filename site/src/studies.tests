// These tests open generated plans that have a study, and compare each screen with the model.
import test_tabs { BrowserTab, css }
import ./helpers { open_plan }
import ./model { Montage }
import ./rules/plan { Plan }
import ./samples { some_studies }

with test_tabs

fn listed_groups(saved: Plan) -> List<Text> {
  tab = open_plan(saved)
  tab.click("Flashing")
  tab.texts(css(".groups li, .summary small, .safe-sizes"))
}

test "the groups are those of the smallest cap by itself, and are safe on every cap" {
  set_time_limit(3m)
  saved = each(some_studies())
  expected = Montage.of(saved)
  shown = listed_groups(saved)
  expect shown == listed_groups(saved.with_size(44).with_study(none))

  turns = expected.caps[0].sources.map(source => {
    shown.find_where(line => line.starts_with("Group ") and "{line} ".contains(" {source.label} "))
      else panic("every source is in a group")
  })

  expect expected.caps.all(sized => sized.is_safe(turns))
}
