import json
import test_tabs { BrowserTab, css, open_tab }
import ./music/show { Show }

pub fn open_show(show: Show) -> BrowserTab {
  tab = open_tab("/")
  tab.store(:unsent, "show", json.encode(show))
  tab
}

// The texts of all the elements that match a selector.
pub fn read_all(tab: BrowserTab, selector: Str) -> List<Text> { tab.texts(css(selector)) }
