// What's said at 8:40.
import ../rules/world { World }

pub fn headline(now: World) -> Text {
  if now.is_won() { "Butter side up!" } else { "Butter side down." }
}

table cause(is_high: Bool, is_jogged: Bool) -> Str {
  false | true  => "Mr Pell’s elbow was jogged."
  false | false => "Nothing jogged him, but it didn’t have far enough to fall."
  true  | true  => "The height was right, but he was jogged."
  true  | false => "A steady hand, and a long way down."
}

table turns(half_turns: Int) -> Str {
  1    => "half a turn"
  2    => "one whole turn"
  3    => "a turn and a half"
  else => "two and a half turns"
}

pub fn reason(now: World) -> Text {
  "{cause(now.is_pell_up_ladder, now.is_elbow_jogged)} The toast made {turns(now.half_turns())}."
}

expect reason(World { minute: 40 })
  == "Nothing jogged him, but it didn’t have far enough to fall. The toast made half a turn."

expect reason(World { minute: 40, is_pell_up_ladder: true, is_elbow_jogged: true })
  == "The height was right, but he was jogged. The toast made two and a half turns."
