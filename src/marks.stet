// What to point out in a term.
import ./place { Place }
import ./term { Term }

// `sign` is drawn below the text, so marks don't depend on color.
pub table Mark | sign: Str {
  function     | "─"
  parameter    | "▲"
  argument     | "═"
  discarded    | "×"
  clash        | "!"
  renamed      | "+"
}

// A tree with the same branches as the term, which stops wherever nothing below is marked.
pub type Marks =
  | plain
  // All of this part has the mark, except where an inner one says otherwise.
  | all(Mark, Marks)
  | function(binder: Mark?, body: Marks)
  | call(Marks, Marks)

pub fn function_marks(binder: Mark?, take body: Marks) -> Marks {
  if binder is none and body is :plain { :plain } else { :function(binder, body) }
}

pub fn call_marks(take left: Marks, take right: Marks) -> Marks {
  if left is :plain and right is :plain { :plain } else { :call(left, right) }
}

// Marks the part at `place`.
pub fn marks_at(place: Place, take marks: Marks) -> Marks {
  match place {
    :here => marks
    :body(rest) => :function(none, marks_at(rest, marks))
    :left(rest) => :call(marks_at(rest, marks), :plain)
    :right(rest) => :call(:plain, marks_at(rest, marks))
  }
}

// Marks each free `name`. After a substitution, the same marks fall on whatever replaced them.
pub fn use_marks(term: Term, name: Str, mark: Mark) -> Marks {
  match term {
    :variable(other) => if other == name { :all(mark, :plain) } else { :plain }
    :function(binder, _) if binder.name == name => :plain
    :function(_, body) => function_marks(none, use_marks(body, name, mark))
    :call(left, right) => call_marks(use_marks(left, name, mark), use_marks(right, name, mark))
  }
}

// Where both mark the same thing, `top` wins.
pub fn merged(top: Marks, bottom: Marks) -> Marks {
  match (top, bottom) {
    (:plain, _) => bottom
    (:function(top_binder, top_body), :function(binder, body)) =>
      :function(top_binder else binder, merged(top_body, body))
    (:call(top_left, top_right), :call(left, right)) =>
      :call(merged(top_left, left), merged(top_right, right))
    else => top
  }
}
