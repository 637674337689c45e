import ../rules/scripts

test "Madame asks for the boiler by the last time at which a kick gets her to the post" {
  latest = scripts.deadline([:go(:boiler_room)], :kick_boiler, :madame_signs)
  expect scene_text(:complaint).contains("by {latest}")
  expect deed_text(:ask_madame) is some(words) and words.contains("by {latest}")
}
