import ./routines { Playbook }
import ./scripts

test "the guess runs from the first unsaved piece of work to the last" {
  lived = scripts.played(scripts.neighbourly)
  expect minutes_to_keep(lived, []) == (12, 33)
  var book = Playbook()
  book.save("Shoe", lived, 14, 18)
  expect minutes_to_keep(lived, book.plan()) == (20, 33)
  book.save("The rest", lived, 20, 33)
  expect minutes_to_keep(lived, book.plan()) == (12, 12)
}

test "a morning with no work in it is offered whole" {
  lived = scripts.played([:go(:lobby), :act(:ask_gus), :until(15)])
  expect minutes_to_keep(lived, []) == (10, 14) and name(lived.steps()) == "Wait in the lobby"
}
