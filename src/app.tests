// These tests type definitions and terms as a student would, and read back what's written.
import ./model { Nameless, nameless }
import ./samples { read_with }
import ./term { Term, part_count }

// The same few names are parameters, definitions and free variables. Renaming a y gives y1.
type Name = x | y | y1 | z
type Digit = Int where 0 <= it <= 2

type Phrase =
  | name(Name)
  | number(Digit)
  | function(Name, Phrase)
  | call(Phrase, Phrase)
  | redex(Name, Phrase, Phrase)

fn Phrase.text(self) -> Text {
  match self {
    :name(name) => name.name
    :number(number) => "{number}"
    :function(name, body) => "(λ{name.name}. {body.text()})"
    :call(left, right) => "({left.text()} {right.text()})"
    :redex(name, body, argument) => Phrase.call(:function(name, body), argument).text()
  }
}

// What the phrase means by the rules in NOTES.md. `scope` has the parameters, the nearest first.
fn Phrase.meaning(self, defined: Map<Name, Nameless>, scope: [Name] = []) -> Nameless {
  match self {
    :name(name) => if scope.find(name) is some(index) {
      :bound(index)
    } else {
      copy defined.get(name) else :free(name.name)
    }
    :number(number) => {
      var body = Nameless.bound(0)
      for _ in 0..number { body = :call(:bound(1), body) }
      :function(:function(body))
    }
    :function(name, body) => :function(body.meaning(defined, [name] + scope))
    :call(left, right) => :call(left.meaning(defined, scope), right.meaning(defined, scope))
    :redex(name, body, argument) =>
      Phrase.call(:function(name, body), argument).meaning(defined, scope)
  }
}

fn is_closed(term: Nameless) -> Bool {
  match term {
    :free(_) => false
    :bound(_) => true
    :function(body) => is_closed(body)
    :call(left, right) => is_closed(left) and is_closed(right)
  }
}

fn with_primes(term: Nameless) -> Nameless {
  match term {
    :free(name) => :free("{name}'")
    :bound(_) => term
    :function(body) => :function(with_primes(body))
    :call(left, right) => :call(with_primes(left), with_primes(right))
  }
}

// The program, and what each name should mean in it.
type Desk { app: App, defined: Map<Name, Nameless> = Map() }

// x and y1 are defined, and y and z aren't yet.
fn Desk.new() -> Desk {
  var library = Library.new()
  _ = library.add("start")
  var desk = Desk { app: App.new(Frozen.of(library), 0) }
  desk.define(:x, :function(:x, :name(:x)))
  desk.define(:y1, :function(:x, :function(:y, :name(:x))))
  desk
}

fn Desk.submit(edit self, text: Str) {
  @app.draft = text
  @app.submit_draft()
}

fn Desk.define(edit self, name: Name, phrase: Phrase) {
  trail = copy @app.trail
  @submit("{name.name} = {phrase.text()}")
  expect @app.trail == trail

  // A definition can't have a free variable, or use its own name.
  var others = copy @defined
  _ = others.swap_remove(name)
  meaning = phrase.meaning(others)
  expect (@app.reply is some(:defined(_))) == is_closed(meaning)
  if is_closed(meaning) { @defined[name] = meaning }

  expect @app.library.definitions.size == @defined.size
  for each_name, expected in @defined {
    definition = @app.library.definitions[each_name.name]
    expect nameless(definition.term) == expected and definition.parts == part_count(definition.term)
  }
}

fn Desk.open(edit self, phrase: Phrase) {
  @submit(phrase.text())
  expect nameless(@app.trail.now.term) == phrase.meaning(@defined)
}

// A free variable is in italics, and stays free if its name is defined later. Here it gets a prime.
fn Desk.expect_reads_back(self, term: Term) {
  pieces = @app.notation.pieces(term)
  text = pieces.map(piece => if piece.ink is :free { "{piece.text}'" } else { piece.text }).join("")
  expect nameless(read_with(@app.library, text)) == with_primes(nameless(term))

  free = Set.of(pieces.filter(piece => piece.ink is :free).map(piece => piece.text))
  expect not pieces.any(piece => piece.ink is :named and free.has(piece.text))
}

fn Desk.expect_every_stage_reads_back(self) {
  for index in 0..@app.trail.stage_count() { @expect_reads_back(@app.trail.stage(index).term) }
}

type Act = define(Name, Phrase) | open(Phrase) | step(skipping: Digit)

test "names and numbers read back as the term, whatever is defined, hidden or defined again" (
  first: Phrase,
  acts: List<Act>,
) {
  var desk = Desk.new()
  desk.open(first)
  desk.expect_every_stage_reads_back()
  for act in acts.first_items(10) {
    match act {
      :define(name, phrase) => desk.define(name, phrase)
      :open(phrase) => desk.open(phrase)
      :step(skipping) => {
        desk.app.trail.move_selection(skipping)
        desk.app.trail.take_step()
      }
    }

    desk.expect_every_stage_reads_back()
  }
}

test "they do when a step carries a definition under a λ of its name, or a renaming makes one" {
  (hidden, given, again) = (each(Name.all), each(Name.all), each(Name.all))
  var desk = Desk.new()
  var body = Phrase.call(:name(:z), :call(:name(:y1), :name(hidden)))
  for _ in 0..each(1, 2) { body = :function(hidden, body) }
  desk.open(:redex(:z, body, :call(:name(given), :name(:x))))
  for _ in 0..4 { desk.app.trail.take_step() }
  desk.expect_every_stage_reads_back()

  desk.define(again, each(Phrase.number(1), :name(:x), :name(:y1)))
  desk.expect_every_stage_reads_back()
}
