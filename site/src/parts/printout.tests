import test_tabs { open_tab }
import ../helpers { add_bars, cued_bars, open_show, read_all, ticked, with_three_flags }
import ../music/sample_names { flute, new_tempo, oboe }

test "paper gets the chosen parts and nothing else" with test_tabs {
  tab = open_tab("/")
  tab.set_printing(true)
  expect read_all(tab, ".tally strong") == List.filled(12, "56 bars")
  expect not tab.is_visible("Cue rules")
  tab.set_printing(false)
  expect tab.is_visible("Cue rules")
  tab.click("Horn part")
  tab.click("Print")
  tab.click("Only Horn")
  tab.set_printing(true)
  expect read_all(tab, ".sheet h3") == ["Horn"]
  expect read_all(tab, ".measure:has(.play) .numbers") == ["21", "47"]
}

test "paper has a general pause's label, and no warning of a missing source" with test_tabs {
  tab = open_tab("/")
  add_bars(tab, 6, before: 45)
  tab.set_printing(true)
  expect read_all(tab, ".sheet:has(.pause) h3") == ["Oboe", "Violin"]
  expect read_all(tab, ".measure:has(.pause)") == ["6 G.P. 45–50", "6 G.P. 45–50"]
  expect read_all(tab, ".tally strong") == List.filled(12, "62 bars")
  expect not tab.screen().contains("source") and read_all(tab, ".missing").is_empty()
}

test "paper has the signposts, and no flags" with test_tabs {
  tab = open_show(with_three_flags())
  expect read_all(tab, ".flag, .flagged").size == 4
  tab.set_printing(true)
  expect read_all(tab, ".sheet:nth-child({oboe + 1}) .source") == ["Trumpet", "Mara"]
  expect read_all(tab, ".flag, .flagged").is_empty() and not tab.screen().contains("limit")
}

test "paper has a cue's run-up" with test_tabs {
  tab = open_show(ticked([new_tempo]))
  tab.set_printing(true)
  expect cued_bars(tab, sheet: ".sheet:nth-child({flute + 1})")
    == ["17", "18", "19", "20", "21", "47", "48"]
}
