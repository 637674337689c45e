fn run_out(edit now: World) -> List<(Int, Scene)> {
  var happened = List<(Int, Scene)>()
  while not now.is_over() {
    for scene in pass_minute(edit now) { happened.push((now.minute, scene)) }
  }

  happened
}

fn finale(take now: World) -> List<Scene> {
  run_out(edit now).filter(((minute, _)) => minute >= 38).map(((_, scene)) => scene)
}

test "left alone, the morning runs from a cold tap to a jogged elbow" {
  var now = World {}
  expect run_out(edit now) == [
    (11, :cold_tap), (14, :rolls_ready), (15, :complaint), (17, :rolls_burn), (21, :gus_airs),
    (28, :gus_kicks), (29, :bath_begins), (31, :pell_listens), (32, :gus_changes_bulb),
    (33, :juno_finds_shoe), (36, :toast_pops), (37, :post_arrives), (37, :door_slams),
    (38, :dot_buzzes), (38, :dog_startles), (38, :pell_butters), (39, :dog_jogs),
  ]
  expect now.half_turns() == 3 and not now.is_won()
}

test "Madame meets the post if the boiler's going at 8:22, the minute after the last good kick" {
  quiet = World { minute: 23, rolls: :saved }
  expect finale(World { ..quiet, boiler_lit_at: 22 })
    == [:madame_signs, :pell_butters, :pigeon_jogs]
  expect finale(World { ..quiet, boiler_lit_at: 23 })
    == [:dot_buzzes, :dog_startles, :pell_butters, :dog_jogs]
}

test "Mr Pell climbs only if he has both a reason and a ladder" {
  calm = World { minute: 37, is_parcel_signed_for: true, is_pigeon_fed: true }
  ready = World { ..calm, ladder: :standing(:kitchen) }
  expect finale(ready) == [:pell_butters, :toast_slips]
  expect finale(World { ..calm, is_clock_wrong: true }) == [:pell_frets, :toast_slips]
  expect finale(World { ..ready, is_clock_wrong: true }) == [:pell_climbs, :toast_slips]
}
