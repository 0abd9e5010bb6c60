# Lambda Terms One Step Apart

This is a full-screen terminal program for students of the lambda calculus. It reduces a term one step at a time. You pick the next substitution, or let one of four strategies pick it. Before each step you see what it copies, what it throws away and which names have to change. Each variable has its binder's color, renaming is a step of its own, familiar results are labeled, and the strategies' step counts are compared.

## A first term
You need a terminal of at least 80 by 24, with 256 colors. In this folder, build the program and start it on a sum:

```sh
stet build
tmp/main --term 'plus 2 3'
```

*Now* shows your term, and *Next* shows what one step will make of it. The signs below them mark the function (─), its parameter (▲) and the argument (═).

```text
━━ Now · the only reduction ━━━━━━━━━━━━━━━━━━━━━━━━━━━━━━━━━━━━━━━━━━━━━━━━━━━━
 (λm.λn.λf.λx.m f (n f x)) 2 3
 ─▲▲▲─────────▲─────────── ═
━━ Next · substitution ━━━━━━━━━━━━━━━━━━━━━━━━━━━━━━━━━━━━━━━━━━━━━━━━━━━━━━━━━
 The argument (═) moves to the one place where m (▲) is used.
 (λn.λf.λx.2 f (n f x)) 3
 ──────────═───────────
```

Press Enter to take that step, and then f to take all the rest. The result is labeled as the number 5:

```text
━━ Now · finished ━━━━━━━━━━━━━━━━━━━━━━━━━━━━━━━━━━━━━━━━━━━━━━━━━━━━━━━━━━━━━━
 λf.λx.f (f (f (f (f x))))
 = 5
 Finished: no reduction remains anywhere inside it.
━━ Steps ━━━━━━━━━━━━━━━━━━━━━━━━━━━━━━━━━━━━━━━━━━━━━━━━━━━━━━━━━━━━━━━━━━━━━━━
 0 start        plus 2 3
 1 substitute   (λn.λf.λx.2 f (n f x)) 3
 6 ⋯ outermost  λf.λx.f (f (f (f (f x))))
```

Press l to open another example, t to type a term of your own, or q to quit.

## The keys
| Key | What it does |
|-|-|
| Enter or Space | Takes the step that's shown |
| ← → | Picks another reduction |
| c | Lets you choose the new name, when Next shows a renaming |
| o, i | Lets outermost-first or innermost-first pick |
| b, v | Lets call-by-name or call-by-value pick |
| f | Runs that strategy until it finishes the term or stops. Esc ends the run early |
| u or Backspace, r | Undoes a step, or restarts |
| n | Spells out every name, or uses names again |
| t | Lets you type a term or a definition |
| l, d | Lists the terms, or the definitions |
| ↑ ↓ | Scrolls a long term |
| PgUp PgDn | Scrolls the steps |
| ?, q | Explains the keys and the marks, or quits |

## Writing terms
Write a function with `λ` or `\`, as in `\f x. f (f x)`. A name is made of ASCII letters, digits, `_` and `'`, and a number is a Church numeral. The definitions in [src/standard.lam](src/standard.lam), such as `plus`, are always there.

You can type a term or a definition after pressing t, give a term after `--term` or `-t`, or keep several in a file. These commands write a file and load it:

```sh
cat > tmp/mine.lam <<'END'
twice = \f x. f (f x)
square = λn.
  times n n        # An indented line continues the one above.

twice square 2     # A line with no = is a term to reduce.
twice (\y. x) z
END
tmp/main tmp/mine.lam
```

The program starts on the file's first term, `twice square 2`, and f reduces that to 16. The other term is in the list that l opens.

Each term or definition is an *entry*. These rules go for a file, the prompt and `--term`:
- A line that's empty or only white space always ends an entry. A line with only a comment doesn't.
- A line continues an entry only if its indent is that of the entry's first line with more after it. If neither indent begins with the other, as with a tab and two spaces, the text is refused at that line, since tabs and spaces are mixed.
- A line that begins a definition, or follows a blank line, starts a new entry whatever its indent.

## The strategies
A *reduction* is a function that's applied to an argument. When a term has several, the strategy that you follow picks one.

| Strategy | The reduction that it picks |
|-|-|
| Outermost-first | The leftmost that's inside no other |
| Innermost-first | The leftmost that has no other inside it |
| Call-by-name | The one that's inside no λ and no argument |
| Call-by-value | Of those outside every λ, the leftmost that has none of the others inside it. So it works on the function, then on the argument, and then makes the call. An argument such as `y z` is passed as it is |

A term is *finished* when no reduction remains anywhere inside it. A strategy has *stopped* when it has no pick, though reductions remain. Only the last two can stop: on `plus 2 3`, both stop at `λf.λx.2 f (3 f x)`. Nothing is selected there, and Enter, Space and f take no step. To go on, press → for the first reduction, ← for the last, or o or i.

The screen has a row of counts for each strategy. Their heading names the quickest of those that finished, as soon as no other could win or tie.

## Choosing a new name
If a λ would capture a free variable of the argument, it's renamed first. `tmp/main` with no arguments starts on such a term:

```text
━━ Now · the only reduction ━━━━━━━━━━━━━━━━━━━━━━━━━━━━━━━━━━━━━━━━━━━━━━━
 (λx.λy.x y x) (y z)
 ─▲▲▲!!!▲─!─▲─ ═!═══
━━ Next · renaming, c chooses the name ━━━━━━━━━━━━━━━━━━━━━━━━━━━━━━━━━━━━
 λy (!) would capture the argument's free y, so it's renamed y1 first.
 (λx.λy1.x y1 x) (y z)
 ─▲▲▲++++▲─++─▲─ ═════
```

The program offers a name such as y1. To follow a book that writes `y'`, press c, type `y'` and press Enter. Next then shows your name, and Enter or Space takes the step. If a name would still clash, or would change the term, the prompt says why. Esc closes it.

Your name is for that one step, and comes back if you undo it. Until you've used it, ←, →, a strategy's key, f, r or opening another term forgets it. Runs and the strategies' rows use the program's own names.

## How long it takes
A substitution takes about as long as its own function and argument are large, whatever is around them. So on most short terms that keep growing, such as `Y f`, `Y K`, `Y succ` and `Y (pair 1)`, a run or the rows meet the size limit in under a second. Two kinds of term are much slower. These times are for the rows, and a run takes about as long.

| Kind | Example | Time |
|-|-|-|
| A λ is renamed on every round. Finding a new name looks at the whole term | `Y times` | 20 s |
| The argument grows too, as when a recursion carries a result along | `Y (λr x. r (g x)) a` | 4 s |
| The same, under a λ or with more parameters | `Y (λr x y. r (g x) y) a b` | 30 s |
| | `Y (λr x y z w. r (g x) y z w) a b c d` | 70 s |

At worst, all 100,000 substitutions are that large, which can take a few minutes. Keys work meanwhile, and Esc ends a run.

## What's proved
`stet prove` shows that these rules hold for every term. They're about the terms and counts that the program works out, and not about how it reads or shows them.

**One step**
- A substitution never captures a free variable. It gives the body with the argument in place of the parameter, renames nothing, and changes nothing else in the term. The result is the textbook's, as defined with de Bruijn's indexes.
- A step is a renaming exactly when a λ would capture a free variable of the argument. It renames one such λ and its variables, and reports that λ and both names. The new name is the one you chose, or else one that was nowhere in the term.
- A renaming leaves the term the same term, with one clash fewer, so the substitution always gets its turn.
- Two terms count as the same exactly when they differ only in their bound names.

**Your steps**
- Your term, or a strategy's, counts as finished only when no reduction remains anywhere inside it. Until then you have a real reduction selected, unless the strategy that you follow has stopped.
- Taking a step makes the selected reduction's next renaming or substitution, lists it as that kind of step, and counts it once. It does nothing only if nothing is selected, or the next term would pass the size limit.
- A name that you choose is accepted only if it ends that clash and leaves the term the same term. The renaming then gives exactly that name.
- Choosing a name takes no step and keeps the selection, and a refused name changes nothing.
- No chosen name is left waiting after a step, a run, a restart, or picking a reduction or a strategy.
- After a run, the strategy's pick is selected, or nothing if it has none. If the run ended at the size limit, that's the step that was too large.
- Picking a reduction or a strategy changes no term and no count. An undo brings back the term, the selection, any chosen name and the counts from before, and a restart the first term.
- After a substitution or a run, the term is noted as a repeat exactly when an earlier line of Steps has the same term, with fewer substitutions. The note gives that line's number. Terms from the middle of a run have no line, so they aren't compared.

**The strategies**
- Each strategy picks as the table above says, and has no pick only when its rule leaves it none. Call-by-name and call-by-value never pick inside a λ, nor call-by-name inside an argument. A strategy counts as stopped only if reductions remain and its rule allows none of them.
- A strategy's term and both of its counts are what you get by taking its picks one at a time from the same term, with the program's own names.
- If a strategy reports a loop, no number of its substitutions would finish the term.
- Otherwise it's cut short only at its limit of substitutions, or if the next term would pass the size limit. It works a limited number of steps at a time, so that keys can be read in between.
- The quickest strategies are exactly those that finished in the fewest substitutions, so never one that stopped. They aren't named while one that's still going has a lower count.

**Labels**
- A term is recognized as a number exactly when it's that Church numeral.
- A term is recognized as a definition only if it's that definition's term.

## What's checked at run time
The program checks these rules as it works, and panics if one is broken.
- A run's steps are added only to the term that it began from, under the same strategy.
- A step is only taken where there's a reduction.
- A strategy never starts on a term that's over the size limit.

## What's only tested
`stet test --scripts` checks everything else, on examples and on generated terms and sessions.

**Reading**
- Terms and files are read as they're written. In generated files, each line has to join just the entry that it would seem to at six widths of tab, and never one above a blank line.
- A definition has no free variable that a λ could capture. Generated sessions define names, hide them and define them again, and every term that's written out has to read back as itself. In the title and the lists, just the names that have changed have to be flagged.

**Chosen names**
- The prompt accepts just what could be written after a λ, and then every name that ends the clash and leaves the term the same term. It gives the right reason for refusing any other.
- Next shows the chosen name, choosing leaves the strategies' rows alone, and undoing a run doesn't bring a name back.

**The strategies**
- The comparison starts all four strategies from your first term.
- A strategy that loops does get noticed.
- The verdict waits for a possible tie, and no longer than it has to. Its wording is checked on examples.

**The screen**
- The marks, the number of copies, the explanations, the colors and the labels agree with separate models, on every small term or on generated ones. That covers finding every definition that matches a term, and labeling pairs.
- The screen says what was worked out. Tests read Now, Next, Steps and the strategies' rows off it, and check that the term under Next becomes the term under Now, and when it says "Finished" or "stops here".
- Each key does what the help says, and ← and → select the reduction that they should.
- A new step's marks and text are in view, a renaming opens at its λ, and a tall term otherwise stays where you scrolled it. Every step can be scrolled into view, and scrolling leaves your term, selection and counts alone.

**Limits and speed**
- The limits have the values that [NOTES.md](NOTES.md) gives, and the program doesn't crash or hang, even on the largest terms and the longest runs.
- Scripts time the rows on Y of each standard definition, and the keys, a run and the rows with a large term under Now. Loose limits leave room for a slower machine, and the times above were measured by hand.

## The code
| In src/ | What it has |
|-|-|
| term, place, names, shape, same | Terms, their parts, and when two are the same |
| substitute, clash, step | One step, and the names that a renaming may use |
| redexes, strategy | The reductions in a term, and which one each strategy picks |
| reduction, course | For proofs alone: what one substitution, or many, should give |
| proofs/ | The lemmas of substitute and cursor |
| context, cursor | Taking a strategy's next step without going through the whole term |
| attempt, comparison, trail | A strategy's steps, all four side by side, and the student's |
| passages, parse, source, library | Cutting text into entries, reading one, how it was written, and all that's loaded |
| numeral, familiar | Numbers and labels |
| marks, preview, layout, paint, scene | Explaining a step, and writing a term out |
| spotlight | When a tall term scrolls back |
| app, view, dialogs, main | The interface |

A module's tests are beside it, in a .tests file, and share the terms and slow models in samples, model and tokens. The tests of the screen are in src/view/, with a file for each subject, and their helpers are in screen, help_keys and reading. The scripts in test/ run the built program, through the driver in student.stet.
