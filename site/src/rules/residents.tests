import ./scripts

test "an early boiler brings the bath, Mr Pell's outing and Gus's return forward" {
  usual = World { minute: 31, boiler_lit_at: 28 }
  expect Resident.pell.place(usual) == :top_landing
  expect Resident.gus.place(usual) == :lobby

  early = World { minute: 31, boiler_lit_at: 13 }
  expect Resident.pell.place(early) == :kitchen
  expect Resident.pell.place(World { ..early, minute: 22 }) == :top_landing
  expect Resident.gus.place(World { ..early, minute: 26 }) == :lobby
  expect Resident.madame.place(World { ..early, minute: 35 }) == :lobby
}

test "Gus comes back early if the boiler is kicked by 8:24" {
  (kicked, place) = each((24, Place.lobby), (25, Place.boiler_room))
  lived = scripts.played([:go(:boiler_room), :until(kicked), :act(:kick_boiler), :until(26)])
  expect Resident.gus.place(lived.now()) == place
}

test "smoke sends Gus to the roof, and good rolls to the bakery" {
  expect present(World { minute: 21, rolls: :burnt }, :roof) == [:gus, :pigeon]
  expect present(World { minute: 21, rolls: :saved }, :bakery) == [:gus, :baker]
}
