// Reads terms, such as `(λx y. x) 2`, and definitions, such as `twice = λf x. f (f x)`. A backslash
// can stand for λ.
import scan { ParseError, Scanner }
import ./numeral { numeral, numeral_parts }
import ./source { Meanings, Source }
import ./term { Binder, Term, call, function, max_parts }

const name_chars = ascii_set_where(c => c is 'a'..='z' | 'A'..='Z' | '0'..='9' | '_' | '\'')

// A term with every name and number spelled out, how many parts that gives it, and how it was
// written.
pub data Parsed { term: Term, parts: Int, source: Source }

// `name` is there if the entry is a definition. `next_serial` is the first that it didn't use.
pub data Entry { name: Text?, parsed: Parsed, next_serial: Int }

type Parser {
  input: Scanner,
  definitions: read Map<Text, Parsed>,
  defining: Text? = none,
  bound: List<Text> = [],
  meanings: Meanings = Map(),
  next_serial: Int,
  parts: Int = 0,
}

// Reads a term or a definition, and numbers its binders from `first_serial`.
pub fn parse_entry(text: Str, definitions: Map<Text, Parsed>, first_serial: Int) -> Entry {
  input = scan.new(text, scan.Comments { line: "#" })
  var parser = Parser { input, definitions, next_serial: first_serial }
  parser.defining = parser.defined_name()
  whole = parser.whole_term()
  Entry {
    name: parser.defining,
    parsed: Parsed { term: whole, parts: parser.parts, source: Source.new(text, parser.meanings) },
    next_serial: parser.next_serial,
  }
}

// Reads `name =`, if that comes next.
fn Parser.defined_name(edit self) -> Text? {
  var ahead = @input
  name = ahead.eat_word(name_chars)
  if not ahead.eat_token("=") { return none }
  if not is_name(name) {
    fail @input.error("a definition's name has to begin with a letter")
  }

  @input = ahead
  name
}

fn Parser.whole_term(edit self) -> Term fails ParseError {
  whole = @applications() catch TooDeep(_) { fail @input.error("this is nested too deeply") }
  if @input.skip_to_token() is not none { fail @input.error("this ) has no ( to match it") }
  whole
}

// Reads terms that stand side by side, up to a ) or the end. `a b c` means `(a b) c`.
fn Parser.applications(edit self) -> Term {
  max_depth 4096  // This is the most that Stet allows.

  var whole: Term? = none
  while whole is none or @input.skip_to_token() is some(next) and next != ')' {
    operand = if @input.eat_token("(") {
      inner = @applications()
      if not @input.eat_token(")") { fail @input.error("expected a )") }
      inner
    } else if @input.eat_token("λ") or @input.eat_token("\\") {
      binders = @binders()
      for binder in binders { @bound.push(binder.name) }
      var body = @applications()
      @bound.truncate(@bound.size - binders.size)
      for binder in reverse binders { body = function(binder, body) }
      body
    } else {
      @named()
    }

    if whole is not none { @count_parts(1) }
    whole = if whole is some(left) { call(left, operand) } else { operand }
  }

  whole else panic("the loop reads at least one operand")
}

// Reads the names between a λ and its dot.
fn Parser.binders(edit self) -> List<Binder> {
  var binders = List<Binder>()
  while binders.is_empty() or not @input.eat_token(".") {
    name = @input.eat_word(name_chars)
    if not is_name(name) {
      expected = if binders.is_empty() { "a parameter's name" } else { "a dot" }
      fail @input.error_at(@input.offset() - name.size, "expected {expected}")
    }

    @count_parts(1)
    binders.push(Binder { name, serial: @next_serial })
    @next_serial += 1
  }

  binders
}

// Reads a variable, a number or the name of a definition. A parameter hides a definition.
fn Parser.named(edit self) -> Term {
  word = @input.eat_word(name_chars)
  start = @input.offset() - word.size
  if not word.is_empty() and word.bytes.all(byte => byte.is_digit()) { return @number(word) }
  if not is_name(word) { fail @input.error_at(start, "expected a name, a λ or a (") }

  if not @bound.has(word) {
    if @defining is some(name) and name == word {
      fail @input.error_at(start, "{word} can't use itself. For recursion, write Y (λself. …)")
    }

    if @definitions.get(word) is some(definition) {
      @count_parts(definition.parts)
      @meanings[word] = definition.term
      return definition.term
    }

    // A definition is spelled out wherever it's used, so a λ there could capture a free variable.
    if @defining is not none {
      fail @input.error_at(start, "{word} isn't a parameter or an earlier definition")
    }

    @meanings[word] = :variable(word)
  }

  @count_parts(1)
  :variable(word)
}

fn Parser.number(edit self, digits: Str) -> Term {
  some(number) = digits.to_int() else fail @too_large()
  if not 0 <= number <= max_parts { fail @too_large() }
  @count_parts(numeral_parts(number))
  numeral(number)
}

fn Parser.count_parts(edit self, count: Int) {
  if count > max_parts - @parts { fail @too_large() }
  @parts += count
}

fn Parser.too_large(self) -> ParseError {
  @input.error("this term has more than {max_parts.with_commas()} parts")
}

// Says where a mistake is in text that was typed, and what it is. The line is left out if the text
// has only one.
pub fn explain_mistake(mistake: ParseError, text: Str) -> Text {
  line: Text = if text.has('\n') { "line {mistake.line}, " } else { "" }
  "{line}column {mistake.column}: {mistake.message}"
}

// Says why the text couldn't be written after a λ as one parameter, or returns none if it could.
pub fn mistake_in_name(text: Str) -> Text? {
  if text.is_empty() {
    return "A λ needs a name. Type one, or press Esc to leave it as it is."
  }

  if text.contains("λ") or text.has('\\') { return "Type just the name, without a λ." }
  if text.has(' ') {
    return "A name is one word. With a space in it, it would be read as two."
  }

  if not text.bytes.all(byte => name_chars.has(byte)) {
    return "A name can have only the letters a to z and A to Z, digits, _ and '."
  }

  if is_name(text) { return none }
  "A name begins with a letter or _. Digits alone would be read as a number."
}

fn is_name(word: Str) -> Bool {
  word.get(0) is some(first) and (first.is_letter() or first == '_')
}
