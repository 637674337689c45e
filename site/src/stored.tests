// The browser's copy of the save, for the page tests to read and to meddle with.
import test_tabs { BrowserTab, open_blank_tab }

// This isn't taken from the page's code, since it's where players already have their saves.
const save_key = "butter-side-up"

// What the page says about a save that can't be read.
pub const new_game_begun =
  "Your saved game couldn’t be read, so a new one has begun. The old text is kept in this browser."

pub const takes_place = "Your saved game couldn’t be read, so the game in this tab takes its place. The old text is kept in this browser."
pub const not_replaced = "Your saved game couldn’t be read, and the game in this tab couldn’t be stored in its place, so a reload may lose it. The old text is kept in this browser."

pub fn text(tab: BrowserTab) -> Text { tab.stored(:local, save_key) else panic("there's a save") }

// The first save that was set aside because it couldn't be read.
pub fn unread_text(tab: BrowserTab) -> Text? { tab.stored(:local, "{save_key}.unread") }

pub fn all_texts(tab: BrowserTab) -> List<Text> {
  tab.stored_keys(:local).filter_map(name => tab.stored(:local, name))
}

// Writes or removes the save, as another tab would. A tab that's frozen doesn't hear of that.
pub fn write(tab: BrowserTab, save: Str?, is_heard: Bool = true) {
  tab.store(:local, save_key, save, is_heard: is_heard)
}

pub fn open_with_save(save: Str, browser: Str = "tab") -> BrowserTab {
  tab = open_blank_tab(browser: browser)
  write(tab, save)
  tab.visit("/")
  tab.set_frame_rate(4)
  tab
}

// Writes what those clicks would make of the save in another tab. They're made in a browser of
// their own, so that this tab can miss them.
pub fn change_elsewhere(tab: BrowserTab, clicks: [Str], is_heard: Bool) {
  other = open_with_save(text(tab), browser: "elsewhere")
  for target in clicks { other.click(target) }

  write(tab, text(other), is_heard: is_heard)
  other.close()
}
