import test_tabs { BrowserTab, css, wait }
import ../player { choose, open_with_routines, time }

with test_tabs

fn win_hands_off() -> BrowserTab {
  tab = open_with_routines([
    ("Boiler", 12, 12), ("Shoe", 14, 18), ("Clock", 20, 23), ("Door", 26, 26), ("Tea", 28, 33),
  ])
  expect not tab.is_visible("Your winning morning")
  choose(tab, "Let it run")
  tab
}

test "five routines win the morning by themselves, and it's retold" {
  set_time_limit(120s)
  tab = win_hands_off()
  wait(3s)
  expect tab.is_visible("Butter side up!") and tab.count(css(".fall .butter")) > 0
  tab.click("Take a bow")
  wait(5s)
  expect tab.texts(css(".yours span"))
    == ["You drift down to the boiler room and wake the boiler with one tap of a slipper."]
  wait(70s)
  expect tab.texts(css(".yours time"))
    == ["8:12", "8:14", "8:16", "8:18", "8:20", "8:22", "8:23", "8:26", "8:28", "8:31", "8:33"]
  tab.click("Encore")
  wait(3s)
  expect time(tab) == "8:11"
}

test "the performance can be seen on a later Tuesday, which waits meanwhile" {
  set_time_limit(120s)
  tab = win_hands_off()
  tab.reload()
  tab.click("Let it run")
  tab.click("Your winning morning")
  tab.click("Music")
  expect not tab.is_checked("Music")
  wait(10s)
  tab.click("Skip to the toast")
  wait(10s)
  expect tab.is_visible("Butter side up!")
  tab.click("Leave")
  expect time(tab) == "8:11" and tab.is_visible("Tuesday no. 10")
}

test "a bow retells the morning that was just won, even if that win has been lost from the save" {
  set_time_limit(120s)
  (one, other) = (player.open_with_four_routines(), player.open_game())
  one.set_storage_full(true)
  one.click("Skip to 8:40")
  one.set_storage_full(false)
  other.click("Run Parcel")
  for target in ["Take a bow", "Skip to the toast"] { one.click(target) }

  expect one.is_visible("Encore")
}

test "whatever another tab does after a win, the bow tells the same morning" {
  set_time_limit(180s)
  one = player.open_with_four_routines()
  one.click("Skip to 8:40")
  other = player.open_game()
  var tellings = List<List<Text>>()
  meddling: List<Text> =
    each(["Make tea", "Skip to 8:40"], ["Help", "Start afresh…", "Forget it all"])
  for targets in [[], meddling] {
    for target in targets { other.click(target) }

    for target in ["Take a bow", "Skip to the toast"] { one.click(target) }

    tellings.push(one.texts(css(".programme li")))
    one.click("Leave")
  }

  expect tellings[0] == tellings[1]
}

test "on the narrowest phone, the winning ending and the performance show their buttons whole" {
  set_time_limit(120s)
  player.open_with_four_routines().close()
  tab = player.open_blank_phone(320, 568)
  tab.visit("/")
  tab.set_frame_rate(4)
  tab.tap("Skip to 8:40")
  expect player.is_inside(tab, ".ending section", ".stage")
  for target in ["Take a bow", "Skip to the toast"] {
    wait(1s)
    tab.tap(target)
  }

  wait(1s)
  expect player.is_inside(tab, ".ending button", ".stage")
  tab.tap("Encore")
  expect time(tab) == "8:10"
}
