// The lambda calculus as textbooks give it with de Bruijn's indexes. Tests compare the program with
// this, so it calls nothing of the program's.
import ./term { Term }

pub type Nameless = free(Text) | bound(Int) | function(Nameless) | call(Nameless, Nameless)

pub fn nameless(term: Term, scope: [Text] = []) -> Nameless {
  match term {
    :variable(name) => if scope.find(name) is some(index) { :bound(index) } else { :free(name) }
    :function(binder, body) => {
      var inner: List<Text> = [binder.name]
      inner.extend(scope)
      :function(nameless(body, inner))
    }
    :call(left, right) => :call(nameless(left, scope), nameless(right, scope))
  }
}
