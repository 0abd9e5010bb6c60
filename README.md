# Lambda Terms One Step Apart

A full-screen terminal program for students of the lambda calculus. You pick the next substitution, or let outermost-first or innermost-first pick it. Before each step you see what it copies, what it throws away and which names have to change. Each variable has its binder's color, renaming is a step of its own, familiar results are labeled, and the strategies' step counts are compared.

```text
━━ Now · the only reduction ━━━━━━━━━━━━━━━━━━━━━━━━━━━━━━━━━━━━━━━━━━━━━━━
 (λx.λy.x y x) (y z)
 ─▲▲▲!!!▲─!─▲─ ═!═══
━━ Next · renaming ━━━━━━━━━━━━━━━━━━━━━━━━━━━━━━━━━━━━━━━━━━━━━━━━━━━━━━━━
 λy (!) would capture the argument's free y, so it's renamed y1 first.
 (λx.λy1.x y1 x) (y z)
 ─▲▲▲++++▲─++─▲─ ═════
```

## Running it
`stet build` writes tmp/main. It wants a terminal of at least 80 by 24, with 256 colors.

    tmp/main                        # starts on an example, and l lists more
    tmp/main --term 'times 2 3'     # starts on your term
    tmp/main mine.lam               # loads your definitions and terms

| Key | What it does |
|-|-|
| Enter or Space | Takes the step that's shown |
| ← → | Picks another reduction |
| o, i | Lets outermost-first or innermost-first pick |
| f | Finishes the term by that strategy. Esc stops it |
| u or Backspace, r | Undoes a step, or restarts |
| n | Spells out every name, or uses names again |
| t | Lets you type a term or a definition |
| l, d | Lists the terms, or the definitions |
| ↑ ↓ | Scrolls a long term |
| PgUp PgDn | Scrolls the steps |
| ?, q | Explains the keys and the marks, or quits |

## Writing terms
Here is a mine.lam. Write `λ` or `\`. A name is made of ASCII letters, digits, `_` and `'`, and a number is a Church numeral. The definitions in [src/standard.lam](src/standard.lam) are always there.

```text
twice = \f x. f (f x)
square = λn.
  times n n        # An indented line continues the one above.

twice square 2     # A line with no = is a term to reduce.
twice (\y. x) z
```

## What's proved
These hold for every term. The proofs compare it with its *shape*, in which bound variables have no names (src/shape.stet).
- A substitution never captures a free variable. It gives the body with the argument in place of the parameter, and changes nothing else in the term.
- A step is a renaming exactly when a λ would capture a free variable of the argument. It leaves the term the same term, with one clash fewer, so the substitution always gets its turn.
- Two terms count as the same exactly when they differ only in their bound names.
- The student's term, or a strategy's, counts as finished only when no reduction remains anywhere inside it. Until then, the student always has a real reduction selected.

## What's only tested
- The order in which each strategy picks, its step count, and that a reported loop is one. These are compared with a separate model that uses de Bruijn's indexes.
- Reading terms and files, the labels, and everything that's drawn: colors, marks, names, explanations and the word "Finished".
- That each key does what the help says, that every step can be scrolled into view, and that scrolling leaves your term, selection and counts alone.
- The limits in NOTES.md, and that the largest terms neither hang the program nor crash it.

## The code
| In src/ | What it has |
|-|-|
| term, place, names, shape, same | Terms, their parts, and when two are the same |
| substitute, step, strategy | One step, and where to take it |
| attempt, comparison, trail | A strategy's steps, both side by side, and the student's |
| parse, numeral, library, familiar | Definitions, numbers and labels |
| marks, preview, layout, paint | Explaining a step, and writing a term out |
| app, view, dialogs, main | The interface |
