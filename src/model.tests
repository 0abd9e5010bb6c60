// The lambda calculus as textbooks give it with de Bruijn's indexes. Tests compare the program with
// this, so it calls nothing of the program's.
import ./term { Term }

pub type Nameless = free(Text) | bound(Int) | function(Nameless) | call(Nameless, Nameless)

pub fn nameless(term: Term, scope: [Text] = []) -> Nameless {
  match term {
    :variable(name) => if scope.find(name) is some(index) { :bound(index) } else { :free(name) }
    :function(binder, body) => {
      var inner: List<Text> = [binder.name]
      inner.extend(scope)
      :function(nameless(body, inner))
    }
    :call(left, right) => :call(nameless(left, scope), nameless(right, scope))
  }
}

// Adds `by` to each index that points outside the term.
fn shifted(term: Nameless, by: Int, depth: Int = 0) -> Nameless {
  match term {
    :free(_) => term
    :bound(index) => :bound(if index >= depth { index + by } else { index })
    :function(body) => :function(shifted(body, by, depth + 1))
    :call(left, right) => :call(shifted(left, by, depth), shifted(right, by, depth))
  }
}

fn opened(body: Nameless, argument: Nameless, depth: Int = 0) -> Nameless {
  match body {
    :bound(index) if index == depth => shifted(argument, depth)
    :bound(index) if index > depth => :bound(index - 1)
    :free(_) | :bound(_) => body
    :function(inner) => :function(opened(inner, argument, depth + 1))
    :call(left, right) => :call(opened(left, argument, depth), opened(right, argument, depth))
  }
}

// Every term that's one substitution away, in the order in which the redexes begin.
pub fn successors(term: Nameless) -> List<Nameless> {
  match term {
    :free(_) | :bound(_) => []
    :function(body) => successors(body).map(next => Nameless.function(next))
    :call(left, right) => {
      var all = List<Nameless>()
      if left is :function(body) { all.push(opened(body, right)) }
      for next in successors(left) { all.push(:call(next, right)) }
      for next in successors(right) { all.push(:call(left, next)) }
      all
    }
  }
}

// The term after its leftmost redex that holds no other is reduced.
pub fn innermost_successor(term: Nameless) -> Nameless? {
  match term {
    :free(_) | :bound(_) => none
    :function(body) => :function(try innermost_successor(body))
    :call(left, right) => {
      if innermost_successor(left) is some(next) { return :call(next, right) }
      if innermost_successor(right) is some(next) { return :call(left, next) }
      if left is :function(body) { opened(body, right) } else { none }
    }
  }
}

// A redex, as the turns that lead to it: λ into a body, f into a function and a into an argument.
fn redex_paths(term: Nameless, path: Str = "") -> List<Text> {
  match term {
    :free(_) | :bound(_) => []
    :function(body) => redex_paths(body, "{path}λ")
    :call(left, right) => {
      own: List<Text> = if left is :function(_) { [path] } else { [] }
      own + redex_paths(left, "{path}f") + redex_paths(right, "{path}a")
    }
  }
}

// Which of the `successors` call-by-name takes: the one that's inside no λ and no argument.
pub fn by_name_number(term: Nameless) -> Size? {
  redex_paths(term).find_where(path => not path.contains("λ") and not path.contains("a"))
}

// Which call-by-value takes: of those outside every λ, the leftmost with none of the others inside.
pub fn by_value_number(term: Nameless) -> Size? {
  all = redex_paths(term)
  outside = all.filter(path => not path.contains("λ"))
  all.find_where(path => {
    outside.has(path) and not outside.any(other => other != path and other.starts_with(path))
  })
}
