// Reads terms, such as `(λx y. x) z`. A backslash can stand for λ.
import scan { ParseError, Scanner }
import ./term { Binder, Term, call, function, max_parts }

const name_chars = ascii_set_where(c => c is 'a'..='z' | 'A'..='Z' | '0'..='9' | '_' | '\'')

type Parser { input: Scanner, next_serial: Int = 0, parts: Int = 0 }

pub fn parse_term(text: Str) -> Term {
  var parser = Parser { input: scan.new(text, scan.Comments { line: "#" }) }
  parser.whole_term()
}

fn Parser.whole_term(edit self) -> Term fails ParseError {
  whole = @applications() catch TooDeep(_) { fail @input.error("this is nested too deeply") }
  if @input.skip_to_token() is not none { fail @input.error("this ) has no ( to match it") }
  whole
}

// Reads terms that stand side by side, up to a ) or the end. `a b c` means `(a b) c`.
fn Parser.applications(edit self) -> Term {
  max_depth 4096  // This is the most that Stet allows.

  var whole: Term? = none
  while whole is none or @input.skip_to_token() is some(next) and next != ')' {
    operand = if @input.eat_token("(") {
      inner = @applications()
      if not @input.eat_token(")") { fail @input.error("expected a )") }
      inner
    } else if @input.eat_token("λ") or @input.eat_token("\\") {
      binders = @binders()
      var body = @applications()
      for binder in reverse binders { body = function(binder, body) }
      body
    } else {
      @named()
    }

    if whole is not none { @count_parts(1) }
    whole = if whole is some(left) { call(left, operand) } else { operand }
  }

  whole else panic("the loop reads at least one operand")
}

// Reads the names between a λ and its dot.
fn Parser.binders(edit self) -> List<Binder> {
  var binders = List<Binder>()
  while binders.is_empty() or not @input.eat_token(".") {
    name = @input.eat_word(name_chars)
    if not is_name(name) {
      expected = if binders.is_empty() { "a parameter's name" } else { "a dot" }
      fail @input.error_at(@input.offset() - name.size, "expected {expected}")
    }

    @count_parts(1)
    binders.push(Binder { name, serial: @next_serial })
    @next_serial += 1
  }

  binders
}

fn Parser.named(edit self) -> Term {
  name = @input.eat_word(name_chars)
  if not is_name(name) {
    fail @input.error_at(@input.offset() - name.size, "expected a name, a λ or a (")
  }

  @count_parts(1)
  :variable(name)
}

fn Parser.count_parts(edit self, count: Int) {
  if count > max_parts - @parts {
    fail @input.error("this term has more than {max_parts.with_commas()} parts")
  }

  @parts += count
}

fn is_name(word: Str) -> Bool {
  word.get(0) is some(first) and (first.is_letter() or first == '_')
}
