# Lambda Terms One Step Apart

A full-screen terminal program for students of the lambda calculus. You pick the next substitution, or let outermost-first or innermost-first pick it. Before each step you see what it copies, what it throws away and which names have to change. Each variable has its binder's color, renaming is a step of its own, familiar results are labeled, and the strategies' step counts are compared.

```text
━━ Now · the only reduction ━━━━━━━━━━━━━━━━━━━━━━━━━━━━━━━━━━━━━━━━━━━━━━━
 (λx.λy.x y x) (y z)
 ─▲▲▲!!!▲─!─▲─ ═!═══
━━ Next · renaming ━━━━━━━━━━━━━━━━━━━━━━━━━━━━━━━━━━━━━━━━━━━━━━━━━━━━━━━━
 λy (!) would capture the argument's free y, so it's renamed y1 first.
 (λx.λy1.x y1 x) (y z)
 ─▲▲▲++++▲─++─▲─ ═════
```

## Running it
`stet build` writes tmp/main. It wants a terminal of at least 80 by 24, with 256 colors.

    tmp/main                        # starts on an example, and l lists more
    tmp/main --term 'times 2 3'     # starts on your term
    tmp/main mine.lam               # loads your definitions and terms

| Key | What it does |
|-|-|
| Enter or Space | Takes the step that's shown |
| ← → | Picks another reduction |
| o, i | Lets outermost-first or innermost-first pick |
| f | Finishes the term by that strategy. Esc stops it |
| u or Backspace, r | Undoes a step, or restarts |
| n | Spells out every name, or uses names again |
| t | Lets you type a term or a definition |
| l, d | Lists the terms, or the definitions |
| ↑ ↓ | Scrolls a long term |
| PgUp PgDn | Scrolls the steps |
| ?, q | Explains the keys and the marks, or quits |

## Writing terms
Here is a mine.lam. Write `λ` or `\`. A name is made of ASCII letters, digits, `_` and `'`, and a number is a Church numeral. The definitions in [src/standard.lam](src/standard.lam) are always there.

```text
twice = \f x. f (f x)
square = λn.
  times n n        # An indented line continues the one above.

twice square 2     # A line with no = is a term to reduce.
twice (\y. x) z
```

## What's proved
These hold for every term, in any call that returns. Many of the proofs compare a term with its *shape*, in which bound variables have no names (src/shape.stet).

**One step**
- A substitution never captures a free variable. It gives the body with the argument in place of the parameter, renames nothing, and changes nothing else in the term. The whole term is reduced as it would be with de Bruijn's indexes.
- A step is a renaming exactly when a λ would capture a free variable of the argument. It changes one such λ and its variables, to a name that was nowhere in the term, and it reports that λ and both names. It leaves the term the same term, with one clash fewer, so the substitution always gets its turn.
- Two terms count as the same exactly when they differ only in their bound names.

**The student's steps**
- The student's term, or a strategy's, counts as finished only when no reduction remains anywhere inside it. Until then, the student always has a real reduction selected.
- Taking a step gives the term of the selected reduction's next step, lists it as that kind of step, and counts it once. It does nothing only if the term is finished, or the next would pass the size limit. Drawing that step under Next is only tested.
- After a run, the strategy's pick is selected. If the run stopped at the size limit, that's the step that was too large.
- Picking a reduction or a strategy changes no term and no count. An undo brings back the term, the selection and the counts from before, and a restart the first term.
- After a substitution or a run, the term is noted as a repeat exactly when it's the same term as one from fewer substitutions, and with such a step's number.

**The strategies**
- Outermost-first picks the leftmost reduction that's inside no other, and innermost-first the leftmost that has no other inside it.
- A strategy's term and both of its counts are what the student gets by taking its picks one at a time from the same term. That the comparison starts both strategies from the student's first term is only tested.
- If a strategy reports a loop, no number of its substitutions would finish the term. That a loop does get noticed is only tested.
- Otherwise it stops short only at its limit of substitutions, or if the next term would pass the size limit. Each turn that it gets takes a bounded number of steps. That each step ends, and soon, is only tested.

**Labels**
- A term is recognized as a number exactly when it's that Church numeral, and a definition's name is found for it only if it's that definition's term. That every such name is found, the labels of pairs, and putting the labels together are only tested.

## What's checked at run time
- A run's steps are added only to the term that it began from.
- A step is only taken where there's a reduction.

## What's only tested
The proofs stop at the terms and the counts. Nothing is proved of how text becomes a term, what's drawn, or which key calls what.
- Reading terms and files, and that a definition has no free variable that a λ could capture. Generated sessions define names, hide them and define them again, and every term that's written out has to read back as itself. In the title and the lists, just the names that have changed have to be flagged.
- The marks, the number of copies, the explanations, the colors and the labels. These are compared with separate models, on every small term or on generated ones.
- That the screen says what was worked out. Tests read Now, Next, Steps and the strategies' rows off it, and check that the term under Next becomes the term under Now, and when it says "Finished". Which strategy is called better is checked on examples.
- That each key does what the help says, which reduction ← and → move to, that a new step's marks and text are in view, that every step can be scrolled into view, and that scrolling leaves your term, selection and counts alone.
- The values of the limits in NOTES.md, and that the largest terms and the longest run neither hang the program nor crash it.

## The code
| In src/ | What it has |
|-|-|
| term, place, names, shape, same | Terms, their parts, and when two are the same |
| substitute, step, strategy | One step, and where to take it |
| reduction, course | For proofs alone: what one substitution, or many, should give |
| attempt, comparison, trail | A strategy's steps, both side by side, and the student's |
| parse, numeral, library, familiar | Definitions, numbers and labels |
| marks, preview, layout, paint | Explaining a step, and writing a term out |
| app, view, dialogs, main | The interface |
