// A term as it's written out in full, with where each token comes from. Tests compare marks and
// colors with this, so it calls nothing of the program's.
import ./place { Place }
import ./term { Term }

// A path leads from the top of a term to a part, by b for a body, l for left and r for right.
pub fn path_of(place: Place) -> Text {
  match place {
    :here => ""
    :body(rest) => "b{path_of(rest)}"
    :left(rest) => "l{path_of(rest)}"
    :right(rest) => "r{path_of(rest)}"
  }
}

// A variable has the path of the λ that binds it, if one does.
pub type Role = punctuation | binder(name: Text) | variable(binder: Text?)

// A part's parentheses have its path, and so does the space in an application.
pub data Token { text: Text, path: Text, role: Role }

pub fn tokens(term: Term, path: Str = "", binders: Map<Text, Text> = Map()) -> List<Token> {
  var all = List<Token>()
  match term {
    :variable(name) => all.push(Token { text: name, path, role: :variable(copy binders.get(name)) })
    :function(binder, body) => {
      var inner = copy binders
      inner[binder.name] = path
      all.push(Token { text: "λ{binder.name}.", path, role: :binder(binder.name) })
      all.append(tokens(body, "{path}b", inner))
    }
    :call(left, right) => {
      all.append(wrapped_if(left is :function(_, _), "{path}l", tokens(left, "{path}l", binders)))
      all.push(Token { text: " ", path, role: :punctuation })
      all.append(
        wrapped_if(right is not :variable(_), "{path}r", tokens(right, "{path}r", binders))
      )
    }
  }

  all
}

fn wrapped_if(is_wrapped: Bool, path: Str, take inner: List<Token>) -> List<Token> {
  if is_wrapped {
    inner.insert(0, Token { text: "(", path, role: :punctuation })
    inner.push(Token { text: ")", path, role: :punctuation })
  }

  inner
}

pub fn Token.is_in(self, path: Str) -> Bool { @path.starts_with(path) }

// Whether this is the λ at `path`, or one of its variables.
pub fn Token.belongs_to(self, path: Str) -> Bool {
  match @role {
    :punctuation => false
    :binder(_) => @path == path
    :variable(binder) => binder is some(own) and own == path
  }
}

// Whether this is a variable of that name, which no λ in the part at `path` binds.
pub fn Token.is_free_in(self, path: Str, name: Str) -> Bool {
  :variable(binder) = @role else return false
  @is_in(path) and @text == name and not (binder is some(own) and own.starts_with(path))
}

// The signs that the help promises for the next step of a redex, one for each token.
pub data Signs { before: List<Text>, after: List<Text>, copies: Int, clashes: List<Text> }

// `after` is the term that the step gives. A token with no sign has a space.
pub fn expected_signs(before: Term, place: Place, after: Term) -> Signs {
  (old_tokens, new_tokens, redex) = (tokens(before), tokens(after), path_of(place))
  (function, body, argument) = ("{redex}l", "{redex}lb", "{redex}r")
  uses = old_tokens.filter(token => token.is_in(body) and token.belongs_to(function))
  clashes = old_tokens.filter(
    token => token.role is :binder(name)
      and token.is_in(body)
      and uses.any(use => use.is_in(token.path))
      and old_tokens.any(other => other.is_free_in(argument, name))
  )

  if clashes.is_empty() {
    copies = uses.map(use => redex + use.path[body.size..])
    return Signs {
      before: old_tokens.map(
        token => redex_sign(token, redex, if uses.is_empty() { "×" } else { "═" })
      ),
      after: new_tokens.map(token => if copies.any(path => token.is_in(path)) {
        "═"
      } else if token.is_in(redex) {
        "─"
      } else {
        " "
      }),
      copies: uses.size,
      clashes: [],
    }
  }

  // The leftmost is renamed now.
  Token { path: renamed, role: :binder(name), .. } = clashes[0] else panic("only a λ can clash")
  Signs {
    before: old_tokens.map(
      token => if clashes.has(token)
          or token.belongs_to(renamed)
          or token.is_free_in(argument, name) {
        "!"
      } else {
        redex_sign(token, redex, "═")
      }
    ),
    after: new_tokens.map(token => if token.belongs_to(renamed) {
      "+"
    } else if clashes.has(token) {
      "!"
    } else {
      redex_sign(token, redex, "═")
    }),
    copies: uses.size,
    clashes: clashes.map(token => token.text.trim_prefix("λ").trim_suffix(".")),
  }
}

fn redex_sign(token: Token, redex: Str, argument_sign: Str) -> Text {
  if token.belongs_to("{redex}l") { return "▲" }
  if token.is_in("{redex}l") { return "─" }
  if token.is_in("{redex}r") { argument_sign } else { " " }
}
