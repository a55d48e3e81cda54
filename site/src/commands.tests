import test_tabs { BrowserTab, css, open_tab }
import ./helpers { kept, type_keys }
import ./music/sample { sample }

with test_tabs

fn has_sample_dynamics(tab: BrowserTab) -> Bool {
  (kept(tab) else sample).score.players == sample.score.players
}

test "digits set no dynamic after a clause is added, until the chart is clicked" {
  tab = open_tab("/")
  for label in ["Edit clauses of Long rests", "Add a condition", "The rest is long"] {
    tab.click(label)
  }

  type_keys(tab, "12")
  expect tab.is_visible("Oboe, bar 45: mp") and has_sample_dynamics(tab)
  grid = tab.bounding_box(css("#grid"))
  tab.point_at(css("#grid"), grid.width * 45.5 / 56.0, grid.height * 5.5 / 14.0)
  tab.pointer_down()
  tab.pointer_up()
  tab.press("5")
  expect tab.is_visible("Oboe, bar 46: f")
}
