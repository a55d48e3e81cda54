import test_tabs { css, open_tab }
import ../helpers { read_all }

with test_tabs

test "a new player rests for the whole score" {
  tab = open_tab("/")
  tab.click("Players")
  tab.click("Add a player")
  expect tab.is_focused(css("#player-13"))
  tab.type(css("#player-13"), "Harp")
  tab.click("Close")
  tab.click("Harp part")
  expect read_all(tab, ".count") == ["8", "8", "12", "5", "3", "12", "8"]
}

test "cues follow a player's name, section and place" {
  tab = open_tab("/")
  tab.click("Players")
  tab.type(css("#player-1"), "Keeper")
  tab.press_in(css(".players > li:first-child > button"), "space")
  for key in ["down", "space"] { tab.press(key) }
  tab.click("Close")
  expect read_all(tab, ".names button")[..3] == ["Tobias", "Keeper", "Flute"]
  expect read_all(tab, ".sheet .source") == ["Keeper"]
  tab.click("Players")
  tab.type("Section of Oboe", "Singers")
  tab.click("Close")
  expect read_all(tab, ".verdict") == ["No rule asks for a cue here."]
}

test "a deleted player is no longer cued, and the toast brings back only that one" {
  tab = open_tab("/")
  tab.click("Players")
  tab.click("Delete Mara")
  tab.click("Delete Cello")
  tab.click("Undo that")
  tab.click("Close")
  tab.click("Oboe part")
  expect read_all(tab, ".sheet .source") == ["Cello"]
}

test "the toast goes once something else has changed" {
  tab = open_tab("/")
  tab.click("Players")
  tab.click("Delete Mara")
  expect tab.is_visible("Undo that")
  tab.click("Add a player")
  expect not tab.is_visible("Undo that")
}

test "a show has 1 player at least, and 60 at most" {
  set_time_limit(5m)
  tab = open_tab("/")
  for label in ["New", "Blank show", "Players", "Delete Singer", "Delete Flute"] {
    tab.click(label)
  }

  expect tab.is_disabled("Delete Piano")
  for _ in 0..58 { tab.click("Add a player") }
  expect tab.is_enabled("Add a player")
  tab.click("Add a player")
  expect tab.count(css(".player")) == 60 and tab.is_disabled("Add a player")
}
