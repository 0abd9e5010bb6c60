// The keys that the help names, and a check that each does what the help says.
import /src/attempt { Attempt }
import /src/strategy { Strategy }
import /src/trail { Trail }
import ./screen { Screen, down, escape, left, page_down, page_up, right, up }

// The keys that the help names. Those in the last four rows open a box, as c does at a renaming.
pub table HelpKey | typed: Str {
  enter           | "\r"
  space           | " "
  undo            | "u"
  restart         | "r"
  left            | left
  right           | right
  finish          | "f"
  outermost       | "o"
  innermost       | "i"
  by_name         | "b"
  by_value        | "v"
  names           | "n"
  up              | up
  down            | down
  page_up         | page_up
  page_down       | page_down
  new_name        | "c"
  prompt          | "t"
  exercises       | "l"
  definitions     | "d"
  help            | "?"
}

pub fn HelpKey.of(strategy: Strategy) -> HelpKey {
  HelpKey.from_name(strategy.name) else panic("a strategy's key has its name")
}

// What can be pressed between two steps, to change which is shown or how it's written.
pub type Choice = HelpKey
  where it is :left | :right | :outermost | :innermost | :by_name | :by_value | :names | :undo | :up

// Scrolling leaves the step as it is.
pub const no_choice: Choice = :up

// The number of each line of Steps, whether or not it's in view.
fn step_numbers(trail: Trail) -> List<Int> {
  List.filled_by(trail.stage_count(), index => trail.stage(index).tally.steps())
}

// The student's term, selection and counts after a key, as the help has it.
fn trail_after(take trail: Trail, key: HelpKey) -> Trail {
  match key {
    :enter | :space => trail.take_step()
    :undo => trail.undo()
    :restart => trail.restart()
    :left => trail.move_selection(-1)
    :right => trail.move_selection(1)
    :outermost => trail.follow(:outermost)
    :innermost => trail.follow(:innermost)
    :by_name => trail.follow(:by_name)
    :by_value => trail.follow(:by_value)
    :finish => {
      trail.forget_name()
      var attempt = Attempt.new(trail.strategy, trail.now.term)
      attempt.advance(Int.max_value())
      trail.take_run(attempt)
    }
    :names | :up | :down | :page_up | :page_down => {}
    :new_name | :prompt | :exercises | :definitions | :help => {}
  }

  trail
}

// Presses a key, and checks what it did to the student's work and to the screen.
pub fn check_key(edit screen: Screen, key: HelpKey) {
  (trail, uses_names) = (copy screen.app.trail, screen.app.notation.uses_names)
  (terms, before) = (screen.terms(), screen.steps_after(""))
  asks_for_name = key == :new_name and screen.press("").contains("c chooses the name")
  _ = screen.press(key.typed)
  screen.wait_for_run()
  if asks_for_name or key is :prompt | :exercises | :definitions | :help {
    expect screen.app.dialog?.name == key.name
    for behind in [page_up, page_down, down, page_up, escape] { _ = screen.press(behind) }
  }

  expect screen.app.trail == trail_after(trail, key) and screen.app.dialog is none
  expect (screen.app.notation.uses_names != uses_names) == (key == :names)

  // Steps shows at least one line, and leaves none out between its first and its last.
  (all, after) = (step_numbers(screen.app.trail), screen.steps_after(""))
  top = all.find(after[0]) else panic("step {after[0]} was never taken")
  expect after == all[top..top + after.size]
  was_following = before.last() == trail.now.tally.steps() and key != :page_up
  if was_following or screen.app.trail.stage_count() != trail.stage_count() {
    expect after.last() == all.last()
  }

  match key {
    :page_up | :page_down => {
      expect screen.terms() == terms and after.size == before.size
      old_top = all.find(before[0]) else panic("scrolling lost step {before[0]}")
      moved = if key == :page_up { old_top - top } else { top - old_top }
      is_at_end = if key == :page_up { before[0] == 0 } else { before.last() == all.last() }
      expect if is_at_end { moved == 0 } else { 1 <= moved <= before.size }
    }
    :up | :down => expect after == before
    :new_name | :prompt | :exercises | :definitions | :help =>
      expect after == before and screen.terms() == terms
    :enter | :space | :finish if trail.now.selected is none => expect after == before
    else => {}
  }
}
