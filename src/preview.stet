// Explains a step before it's taken: what's copied, what's thrown away and which names must change.
import ./marks { Mark, Marks, call_marks, function_marks, marks_at, merged, use_marks }
import ./names { free_names, use_count }
import ./place { Place, part_at }
import ./redexes { redex_count }
import ./step { Redex, Step }
import ./term { Term }

// `before` and `after` are the marks for the term on each side of the step.
pub data Preview { before: Marks, after: Marks, explanation: Text }

// `place` is where the step's redex is.
pub fn preview(step: Step, place: Place) -> Preview {
  local = match step.action {
    :substitution => substitution(step.redex)
    :renaming(binder, from, to) => renaming(step.redex, binder, from, to)
  }

  Preview { ..local, before: marks_at(place, local.before), after: marks_at(place, local.after) }
}

fn substitution(redex: Redex) -> Preview {
  name = redex.parameter.name
  copies = use_count(redex.body, name)
  fate: Mark = if copies == 0 { :discarded } else { :argument }
  var explanation = match copies {
    0 => "The argument (×) is thrown away, since the function never uses {name}."
    1 => "The argument (═) moves to the one place where {name} (▲) is used."
    else => "The argument (═) is copied to the {copies} places where {name} (▲) is used."
  }

  if copies != 1 and redex_count(redex.argument) > 0 {
    explanation.add(" So is the unfinished work inside it.")
  }

  Preview {
    before: redex_marks(use_marks(redex.body, name, :parameter), :all(fate, :plain)),
    after: :all(:function, use_marks(redex.body, name, :argument)),
    explanation,
  }
}

fn renaming(redex: Redex, binder: Place, from: Text, to: Text) -> Preview {
  some(:function(_, scope)) = part_at(redex.body, binder) else panic("a renaming is always of a λ")
  var clashing = List<Text>()
  clashes = clash_marks(redex.body, redex.parameter.name, free_names(redex.argument), edit clashing)

  var explanation =
    "λ{from} (!) would capture the argument's free {from}, so it's renamed {to} first."
  others = clashing[..clashing.size - 1].reversed()
  if not others.is_empty() { explanation.add(" Still to rename: λ{others.join(", λ")}.") }

  before = marks_at(binder, :function(:clash, use_marks(scope, from, :clash)))
  after = marks_at(binder, :function(:renamed, use_marks(scope, from, :renamed)))
  Preview {
    before: redex_marks(
      merged(before, clashes),
      :all(:argument, use_marks(redex.argument, from, :clash)),
    ),
    after: redex_marks(merged(after, clashes), :all(:argument, :plain)),
    explanation,
  }
}

fn redex_marks(take body: Marks, take argument: Marks) -> Marks {
  :call(:all(:function, :function(:parameter, body)), argument)
}

// Marks each use of `parameter`, and each λ around one whose name is in `free`. Adds those names to
// `clashing`, from right to left.
fn clash_marks(term: Term, parameter: Text, free: Set<Text>, edit clashing: List<Text>) -> Marks {
  match term {
    :variable(_) => use_marks(term, parameter, :parameter)
    :function(binder, _) if binder.name == parameter => :plain
    :function(binder, body) => {
      inner = clash_marks(body, parameter, free, edit clashing)
      if inner is :plain or not free.has(binder.name) { return function_marks(none, inner) }
      clashing.push(binder.name)
      :function(:clash, inner)
    }
    :call(left, right) => {
      right_marks = clash_marks(right, parameter, free, edit clashing)
      call_marks(clash_marks(left, parameter, free, edit clashing), right_marks)
    }
  }
}
