// The save, when storage is full, or something other than this tab changes it.
import test_tabs { BrowserTab, css, wait }
import ./player { choose, open_game, open_with_four_routines, rename, rows, time }

with test_tabs

const changes_lost = "Another tab has saved its game, so this tab’s unsaved changes were lost."

test "a tab that couldn't save gives way to another tab's save, says so, and saves again" {
  set_time_limit(120s)
  has_other_saved = each(true, false)
  (one, other) = (open_with_four_routines(), open_game())
  one.set_storage_full(true)
  rename(one, "Shoe", "Boot")
  expect one.is_visible("The edit couldn’t be saved, so a reload may lose it.")
  one.set_storage_full(false)
  if has_other_saved { rename(other, "Door", "Hatch") }
  other.close()

  wait(1m)
  first_two: List<Text> = if has_other_saved { ["Shoe", "Hatch"] } else { ["Boot", "Door"] }
  expect rows(one) == first_two + ["Ladder", "Parcel"]
  expect one.is_visible(changes_lost) == has_other_saved
  expect one.is_visible("Undo") == not has_other_saved

  rename(one, "Ladder", "Steps")
  one.click("Skip to 8:40")
  expect one.is_visible("Take a bow") and not one.screen().contains("couldn")
  one.reload()
  expect rows(one) == first_two + ["Steps", "Parcel"] and one.is_visible("Your winning morning")
}

test "today's steps stay when unsaved changes are lost, and a routine that's under way goes on" {
  set_time_limit(120s)
  (one, other) = (open_with_four_routines(), open_game())
  one.set_storage_full(true)
  for target in ["Make tea", "Wait until 8:16"] { choose(one, target) }

  lived = one.texts(css(".diary li"))
  one.set_storage_full(false)
  rename(other, "Door", "Hatch")
  expect one.is_visible(changes_lost) and one.texts(css(".diary li")) == lived
  expect time(one) == "8:16" and player.block(one, "Shoe") == "5 from 8:14, 2 done"
  one.click("Skip to 8:40")
  expect one.is_visible("Take a bow") and other.is_visible("Your winning morning")
}
