import ./day { Day }
import ./deeds { Step }
import ./places { Place }
import ./scripts { four_routines }

fn left_alone(book: Playbook) -> Day {
  var today = Day()
  today.skip_to_end(book.plan())
  today
}

fn has_stops(today: Day) -> Bool { today.reports.any(report => report.is_stop()) }

fn edit_row(edit book: Playbook, row: Int, change: Edit) -> Revision {
  seen = book.routines[row]
  revise(edit book, seen, change, none)
}

fn join_row(edit book: Playbook, row: Int) -> Revision {
  next = book.next_after(book.routines[row])
  edit_row(edit book, row, :join(next))
}

fn names(book: Playbook) -> List<Text> { book.routines.map(routine => routine.name) }

test "a join goes by running order, skips what's unticked, and keeps the earlier one's row" {
  var book = four_routines()
  book.move(4, 10)
  book.set_ticked(1, false)
  expect join_row(edit book, 0) fails Refusal.unticked
  expect join_row(edit book, 2) fails Refusal.nothing_to_join
  _ = join_row(edit book, 3)
  expect names(book) == ["Shoe", "Ladder", "Parcel"] and book.routines[2].end() == 25
}

test "a split's second part goes last, under an id that has never been used" {
  var book = four_routines()
  book.forget(4)
  edit_row(edit book, 0, :split_before(3)).undo(edit book)
  _ = edit_row(edit book, 0, :split_before(3))
  expect names(book) == ["Shoe", "Door", "Ladder", "Give Juno her shoe"]
  expect book.routines[3].id == 6
}

test "a routine that's under way can't be edited, or joined from either side" {
  var book = four_routines()
  (shoe, door) = (book.routines[0], book.routines[1])
  change: Edit = each(:rename("Boot"), :trim_after(2), :join(door))
  expect revise(edit book, shoe, change, shoe) fails Refusal.under_way("Shoe")
  expect revise(edit book, shoe, :join(door), door) fails Refusal.under_way("Door")
}

test "neither an edit nor an undo writes over a change that it hasn't seen" {
  var book = four_routines()
  (shoe, door) = (book.routines[0], book.routines[1])
  revision = edit_row(edit book, 1, :rename("Hatch"))
  if each(true, false) { book.move(door.id, 25) } else { book.forget(door.id) }

  expect revise(edit book, door, :rename("Lid"), none) fails Refusal.changed_elsewhere
  expect revise(edit book, shoe, :join(door), none) fails Refusal.changed_elsewhere
  expect revision.undo(edit book) fails Refusal.changed_elsewhere
}

// Tries every split and join. With no stops, none of them may be refused.
fn expect_same_morning(book: Playbook) {
  usual = left_alone(book).morning.turns
  for row, routine in book.routines {
    var changes = List.filled_by(routine.steps.size - 1, i => Edit.split_before(i + 1))
    if book.next_after(routine) is some(next) { changes.push(:join(next)) }

    for change in changes {
      var edited = copy book
      revision = edit_row(edit edited, row, change)
      today = left_alone(edited)
      expect today.morning.turns == usual and not has_stops(today)
      revision.undo(edit edited)
      expect edited.routines == book.routines
    }
  }
}

type Offset = Int where 0 <= it < 30
type Extra = Int where 0 <= it < 8

test "no split or join changes a morning that has no stops" (
  is_sneaky: Bool,
  cuts: List<(Offset, Extra, Offset?, Bool)>,
) {
  lived = scripts.played(if is_sneaky { scripts.sneaky } else { scripts.neighbourly })
  var book = Playbook()
  for (first, extra, moved_to, is_unticked) in cuts {
    id = book.unused_id()
    book.save("R", lived, 10 + first, min(39, 10 + first + extra))
    if moved_to is some(start) { book.move(id, 10 + start) }
    if is_unticked or has_stops(left_alone(book)) { book.set_ticked(id, false) }
  }

  expect_same_morning(book)
}

test "no split or join changes the morning that four routines win" {
  expect left_alone(four_routines()).morning.now().is_won()
  expect_same_morning(four_routines())
}

test "a join makes the timeline's own way between any two rooms, or is refused if that has none" {
  (from, to) = (Place.all[each(0..Place.all.size)], Place.all[each(0..Place.all.size)])
  by_way_of: Place = if to == :lobby { :bakery } else { :lobby }
  lived = scripts.played([:go(from), :until(15), :go(by_way_of), :go(to), :until(30)])
  arrival = lived.turns.last_where(turn => turn.step == Step { deed: :walk, place: to })
    else panic("the script walks there")

  // The later routine begins with the walk into the room, or with a wait there.
  for first in [arrival.minute(), 29] {
    for start in 14..=19 {
      var book = Playbook()
      book.save("Sooner", lived, 14, 14)
      book.save("Later", lived, first, first)
      book.move(2, start)
      if has_stops(left_alone(book)) {
        expect join_row(edit book, 0) fails
      } else {
        expect_same_morning(book)
      }
    }
  }
}
