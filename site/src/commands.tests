import test_tabs { open_tab }

with test_tabs

test "the keys for Undo and Redo work in Cue rules" {
  tab = open_tab("/")
  tab.click("Use New tempo")
  tab.press("ctrl+z")
  expect tab.is_checked("Use New tempo")
  tab.press("ctrl+shift+z")
  expect not tab.is_checked("Use New tempo")
}
