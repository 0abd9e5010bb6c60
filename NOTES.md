# Notes

## Open questions
- SPEC.md gives no limits, but a term can grow or run for ever. The program refuses a term of more than 20,000 parts (variables, λs and applications), and a strategy gives up after 100,000 substitutions. It says so each time, and never calls such a term finished. Are those numbers enough?
- SPEC.md doesn't say whether spelling out a definition is a step. Here it isn't: a name is only a short way to write its term.

## Rules that must always hold
1. A substitution never captures a free variable.
2. Renaming is a step of its own. It happens only when a name would clash, and it leaves the term the same term.
3. Terms that differ only in their bound names count as the same term, and no others do.
4. A term is called finished only when no reduction remains anywhere inside it.
5. The screen tells the truth: a variable has its binder's color, the step that's shown is the step that's taken, and a label or a name stands for just that term.
6. A strategy's count is what I'd get by stepping through it myself, and a term that never finishes doesn't hang the program.

## Other rules
- Parentheses and λs can be written about 4,000 deep. Deeper text is refused with a message.
- A definition can use only its own parameters, numbers and earlier definitions. One with a free variable is refused, since a λ could capture that variable where the name is used. A parameter hides a definition of the same name.
- Defining a name again, even a standard one, changes only what's read after that.
- There are 12 colors. A binder keeps its color when it's copied or renamed, unless it ends up inside another λ of that color. λs that are inside one another never share a color, unless more than 12 are.
- A strategy is said never to finish only when it has come back to the same term. One that stops at a limit is reported as such, since it might have finished later.
- The strategies are compared from the start of the term, by substitutions. Renamings are counted apart, and don't decide which is better.
- A run to the end is one line in the list of steps, and one undo takes all of it back.
- Terms and definitions that are typed in last until the program ends. Nothing is saved.
