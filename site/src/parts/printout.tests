import test_tabs { open_tab }
import ../helpers { read_all }

test "paper gets the chosen parts and nothing else" with test_tabs {
  tab = open_tab("/")
  tab.set_printing(true)
  expect read_all(tab, ".tally strong") == List.filled(12, "56 bars")
  expect not tab.is_visible("Cue rules")
  tab.set_printing(false)
  expect tab.is_visible("Cue rules")
  tab.click("Horn part")
  tab.click("Print")
  tab.click("Only Horn")
  tab.set_printing(true)
  expect read_all(tab, ".sheet h3") == ["Horn"]
}
