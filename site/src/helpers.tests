import json
import test_tabs { BrowserTab, css, open_tab }
import ./music/rule { CountLimit, Signposting }
import ./music/sample { sample }
import ./music/sample_names { horn, id_of, long_rests, oboe, trumpet }
import ./music/show { Show, read_show }
import ./music/signposts { SignpostChoice }

// The sample, in which "Long rests" adds signposts of 2 bars.
pub fn signposted(limit: CountLimit) -> Show {
  var show = sample
  show.rules[long_rests].signposts = Signposting { length: 2, limit }
  show
}

// The same with a limit of 20, and only the trumpet as a source. That leaves three counts flagged.
pub fn with_three_flags() -> Show {
  var show = signposted(20)
  show.rules[long_rests].requirements.push(:one_of([:player(id_of(trumpet))]))
  show
}

// With a limit of 24, the oboe has a signpost by hand from the horn in bars 21 to 23.
pub fn with_horn_signpost() -> Show {
  var show = signposted(24)
  show.set_signpost(oboe, 20, SignpostChoice { source: id_of(horn), length: 3 })
  show
}

// The sample, in which the rules in these positions start their cues at a mark or tempo.
pub fn ticked(rules: [Int]) -> Show {
  var show = sample
  for at in rules { show.rules[at].starts_at_landmark = true }
  show
}

pub fn open_show(show: Show) -> BrowserTab {
  tab = open_tab("/")
  tab.store(:unsent, "show", json.encode(show))
  tab
}

// The show that the browser has saved, as a reload would open it, if there has been any change.
pub fn kept(tab: BrowserTab) -> Show? { read_show(try tab.stored(:unsent, "show")) }

// The texts of all the elements that match a selector.
pub fn read_all(tab: BrowserTab, selector: Str) -> List<Text> { tab.texts(css(selector)) }

// The numbers of the bars that have a cue or a signpost in a part.
pub fn cued_bars(tab: BrowserTab, sheet: Str = ".sheet") -> List<Text> {
  read_all(tab, "{sheet} .measure:has(.cue-note) .numbers")
}

// The rows that All cues has on show, each with "|" between its six cells.
pub fn cue_sheet_rows(tab: BrowserTab) -> List<Text> {
  read_all(tab, "tbody tr > *").chunks(6).map(cells => cells.join("|"))
}

// Gives this text to Open, as the file show.json.
pub fn choose_file(tab: BrowserTab, text: Str) {
  tab.add_file("show.json", "application/json", text.bytes)
  tab.type(css("input[type=file]"), "show.json")
}

// A wide window has the rules beside the chart, and a narrow one has them under the part.
pub fn set_wide(tab: BrowserTab, is_wide: Bool) {
  if is_wide { tab.resize(1280, 950) } else { tab.resize(950, 1280) }
}

// Fills in a field and leaves it. Enter won't do for that, since it opens a select's list.
pub fn enter(tab: BrowserTab, field: Str, text: Str) {
  tab.type(field, text)
  tab.press_in(field, "tab")
}

// Types wherever the focus is, as a person does.
pub fn type_keys(tab: BrowserTab, text: Str) {
  for key in text.chars {
    tab.press(if key == ' ' { "space" } else { "{key}" })
  }
}

pub fn add_bars(tab: BrowserTab, count: Int, before: Int) {
  select(tab, "Oboe", before, before)
  tab.click("Add or cut bars")
  tab.type("Silent bars to add", "{count}")
  tab.click("Before bar {before}")
}

pub fn rename(tab: BrowserTab, row: Int, name: Str) {
  tab.click("Players")
  tab.type(css("#player-{id_of(row)}"), name)
  tab.click("Close")
}

pub fn select(tab: BrowserTab, player: Str, first_bar: Int, last_bar: Int) {
  tab.click("{player} part")
  enter(tab, "From bar", "{first_bar}")
  enter(tab, "To bar", "{last_bar}")
}

// The selector of a player's lane in the chart, which comes after the ruler's two.
pub fn lane(row: Int) -> Text { ".lane:nth-child({row + 3})" }

// The sample's chart is 56 bars across, and 14 lanes down if the ruler's are counted.
pub fn cell_size(tab: BrowserTab) -> (F64, F64) {
  grid = tab.bounding_box(css("#grid"))
  (grid.width / 56.0, grid.height / 14.0)
}

// Moves the mouse to the middle of a bar in the sample's chart.
pub fn point(tab: BrowserTab, row: Int, bar_number: Int) {
  (width, height) = cell_size(tab)
  tab.point_at(css("#grid"), (F64(bar_number) - 0.5) * width, (F64(row) + 2.5) * height)
}

pub fn click_bar(tab: BrowserTab, row: Int, bar_number: Int) {
  point(tab, row, bar_number)
  tab.pointer_down()
  tab.pointer_up()
}
