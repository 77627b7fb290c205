// Opens the page in a tab, and reads the parts of it that need no player.
import test_tabs { BrowserTab, css, open_blank_tab, wait }
import ../rules/catalog { Model }
import ../rules/find { Find }
import ./saves { earned, fence_key, fence_with }

// Every page test starts here. Tabs share their storage unless they name different browsers, and
// `fence` and `stored` are put in it first. One that `is_still` has asked for less motion.
pub fn open_page(
  fence: Str? = none,
  stored: [(Text, Text)] = [],
  window: (Int, Int) = (1280, 800),
  is_still: Bool = false,
  has_touch: Bool = false,
  browser: Str = "tab",
) -> BrowserTab {
  tab = open_blank_tab(browser: browser)
  if has_touch { tab.add_touch_screen() }
  tab.resize(window.0, window.1)
  tab.set_reduced_motion(is_still)
  if fence is some(text) { tab.store(:local, fence_key, text) }
  for (key, text) in stored { tab.store(:local, key, text) }
  tab.visit("/")
  tab.set_frame_rate(10)
  wait(500ms)
  tab
}

// The first few models are on the fence, and the Desert Star has been taken down to look at.
pub fn at_hung_star(hung: Int) -> BrowserTab {
  trophies = Model.all[..hung].map(model => earned(Find { model }))
  tab = open_page(fence: fence_with(trophies), is_still: true)
  tab.click("Desert Star, restored")
  tab
}

// The titles of the models whose caps are on the fence.
pub fn hung_caps(tab: BrowserTab) -> List<Text> { tab.texts(css("button:has(.hung) small")) }

pub fn tally_in(tab: BrowserTab) -> Text { tab.texts(css("#tally"))[0] }
