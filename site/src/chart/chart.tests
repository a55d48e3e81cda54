import test_tabs { BrowserTab, css, open_tab, role, wait }
import ../helpers {
  cell_size, click_bar, kept, lane, open_show, point, read_all, signposted, ticked,
  with_three_flags,
}
import ../music/sample { sample }
import ../music/sample_names {
  clarinet, drums, flute, horn, mara, new_tempo, oboe, piano, tobias, trombone, trumpet, violin,
}

with test_tabs

// The ruler's two lanes are above the first row.
const marks = -2
const bar_numbers = -1

// Measures which row an element is drawn in, and the numbers of its first and last bars.
fn place_of(tab: BrowserTab, selector: Str) -> (Int, Int, Int) {
  (width, height) = cell_size(tab)
  (grid, box) = (tab.bounding_box(css("#grid")), tab.bounding_box(css(selector)))
  left = box.x - grid.x
  (
    nearest((box.y - grid.y) / height) - 2,
    nearest(left / width) + 1,
    nearest((left + box.width) / width),
  )
}

fn nearest(x: F64) -> Int { x.round().to_int_clamped(-99, 99) }

test "music, cues and their sources are drawn at their own bars" {
  tab = open_tab("/")
  expect place_of(tab, "{lane(oboe)} .level-f") == (oboe, 49, 52)
  expect place_of(tab, "{lane(oboe)} .cue") == (oboe, 41, 44)
  expect read_all(tab, "{lane(oboe)} .span") == ["mp", "mp", "f", "ff", "Mara"]
  expect place_of(tab, ".heard") == (mara, 41, 44)
  expect place_of(tab, ".lane .missing") == (violin, 36, 36)
  expect place_of(tab, ".landmark:nth-child(3)") == (marks, 17, 28)
  expect read_all(tab, ".bar-number")[..3] == ["1", "5", "9"]
  expect place_of(tab, ".bar-number:nth-child(3)") == (bar_numbers, 9, 12)
}

test "a run-up is drawn as part of its cue, and is outlined in its source" {
  tab = open_show(ticked([new_tempo]))
  expect place_of(tab, "{lane(flute)} .cue:not(.cue ~ .cue)") == (flute, 17, 21)
  click_bar(tab, flute, 17)
  expect place_of(tab, ".heard") == (piano, 17, 21)
}

test "a signpost is drawn as a cue, and selecting it outlines its source" {
  tab = open_show(signposted(24))
  expect read_all(tab, "{lane(oboe)} .cue") == ["Mara", "Mara"]
  expect place_of(tab, "{lane(oboe)} .cue:not(.cue ~ .cue)") == (oboe, 29, 30)
  click_bar(tab, trombone, 18)
  expect place_of(tab, ".heard") == (tobias, 17, 18)
}

test "a count that's over its limit is flagged along its bars, until its rule is off" {
  tab = open_show(with_three_flags())
  expect read_all(tab, ".flag") == ["24 to count", "26 to count", "28 to count"]
  expect [oboe, trumpet, trombone].map(row => place_of(tab, "{lane(row)} .flag"))
    == [(oboe, 5, 28), (trumpet, 1, 26), (trombone, 1, 28)]
  expect tab.attribute(css("{lane(oboe)} .flag"), "data-tip")
    == "The count of 24 in bars 5–28 is over the limit of 20 bars, "
      + "and no signpost by “Long rests” fits in it."
  tab.click("Use Long rests")
  expect read_all(tab, ".flag, .flagged").is_empty()
}

test "the number of flags leads to each in turn" {
  tab = open_show(with_three_flags())
  tab.click("All cues")
  for place in [(trumpet, 1, 1), (trombone, 1, 1), (oboe, 5, 5), (trumpet, 1, 1)] {
    tab.click("3 counts are too long")
    expect place_of(tab, ".selected") == place
  }

  expect read_all(tab, ".sheet h3") == ["Trumpet"]
  tab.click("Give no cue here")
  expect read_all(tab, ".flagged") == ["2 counts are too long"]
}

test "the margin fits a long name, and what the chart cuts off shows whole on hover" {
  var show = signposted(24)
  show.score.set_name(oboe, "Reed 2 (Ob/Eng Hn)")
  show.score.set_name(mara, "The Lighthouse Keeper's Daughter")
  show.score.set_tempo(33, "molto rallentando")
  tab = open_show(show)
  tab.resize(1440, 900)
  expect not tab.overflows_horizontally("Reed 2 (Ob/Eng Hn) part")
  for (selector, whole) in [
    ("{lane(oboe)} .cue:not(.cue ~ .cue)", "The Lighthouse Keeper's Daughter"),
    (".landmark:nth-child(5)", "molto rallentando"),
  ] {
    expect tab.overflows_horizontally(css(selector))
    tab.hover(css(selector))
    wait(1s)
    expect tab.texts(role(:tooltip)) == [whole]
  }
}

test "the grid stays where it is when the longest name is selected" {
  var show = signposted(24)
  show.score.set_name(horn, "Reed 2 (Ob/Eng Hn)")
  tab = open_show(show)
  tab.resize(1440, 900)
  grid = tab.bounding_box(css("#grid"))
  tab.click("Reed 2 (Ob/Eng Hn) part")
  expect tab.bounding_box(css("#grid")) == grid
  expect not tab.overflows_horizontally("Reed 2 (Ob/Eng Hn) part")
}

test "a drag selects a block, even backward and past the edge, and ends when it's let go" {
  tab = open_tab("/")
  point(tab, horn, 10)
  tab.pointer_down()
  point(tab, clarinet, -3)
  tab.pointer_up()
  point(tab, drums, 20)
  expect place_of(tab, ".selected") == (clarinet, 1, 10)
  expect read_all(tab, ".sheet h3") == ["Clarinet"]
}

test "a right click selects nothing, and a Shift-click selects a block that the keys then fill" {
  tab = open_tab("/")
  point(tab, horn, 20)
  tab.right_click(css("#grid"))
  expect place_of(tab, ".selected") == (oboe, 45, 45) and tab.is_visible("Oboe, bar 45: mp")
  click_bar(tab, flute, 10)
  tab.key_down("shift")
  click_bar(tab, clarinet, 12)
  tab.key_up("shift")
  expect read_all(tab, ".selected-players, .sheet h3") == ["3 players", "Clarinet"]
  expect (tab.value("From bar"), tab.value("To bar")) == ("10", "12")
  tab.press("3")
  var filled = sample
  for row in [flute, oboe, clarinet] {
    for bar in 9..12 { filled.score.set_level(row, bar, :mp) }
  }

  expect kept(tab) == filled
  tab.press("backspace")
  expect kept(tab) == sample
}

test "the arrow keys move the selection, and stretch it with Shift" {
  tab = open_tab("/")
  tab.press_in(css("#grid"), "up")
  tab.press("shift+left")
  expect place_of(tab, ".selected") == (flute, 44, 45)
  expect read_all(tab, ".sheet h3") == ["Flute"]
}

test "a click on a rehearsal mark selects its bar in the same part" {
  tab = open_tab("/")
  click_bar(tab, marks, 17)
  expect place_of(tab, ".selected") == (oboe, 17, 17) and tab.value("Rehearsal mark") == "B"
}

test "a tap selects a bar" {
  tab = open_tab("/")
  (width, height) = cell_size(tab)
  tab.finger_down(css("#grid"), 20.5 * width, 7.5 * height)
  tab.finger_up()
  expect place_of(tab, ".selected") == (horn, 21, 21)
}

test "what's being typed stays with its own bar when the chart is clicked" {
  tab = open_tab("/")
  tab.click("Use Piano as the source")
  (field, typed, counts) = each(
    ("Bars of this cue", "7", "4 8 12 5 3 1"),
    ("Rehearsal mark", "X", "4 8 12 5 3 4"),
    ("From bar", "2", "4 8 12 5 3 4"),
  )
  tab.type(field, typed)
  click_bar(tab, horn, 21)
  expect place_of(tab, ".selected") == (horn, 21, 21)
  tab.click("Oboe part")
  expect read_all(tab, ".count").join(" ") == counts
}
