# Notes

## Rules that must always hold
1. A substitution never captures a free variable.
2. Renaming is a step of its own. It happens only when a name would clash, and it leaves the term the same term, whoever chose the new name.
3. Terms that differ only in their bound names count as the same term, and no others do.
4. A term is called finished only when no reduction remains anywhere inside it.
5. The screen tells the truth: a variable has its binder's color, the step that's shown is the step that's taken, and a label or a name stands for just that term.
6. Each of the four strategies' rows has the counts that I'd get by stepping through it myself with the program's own names, and a term that never finishes doesn't hang the program.
7. Call-by-name and call-by-value never pick a reduction inside a λ, and call-by-name never picks one inside an argument. Each stops only when its rule leaves it none, and a strategy that has stopped is never called finished or quickest.
8. Choosing a name takes no step and never changes the strategies' rows. An accepted name is never altered, so the renaming has exactly the name that Next showed.
9. Scrolling never changes my term, my selection or my counts. It can bring every line of Steps into view, and every renaming opens with its λ in view.
10. Every key that the help names does what the help says.
11. A line joins the entry above it only if no blank line comes between them, and it's indented further however wide a tab is.

## Other rules
**Limits**
- A term of more than 20,000 parts (variables, λs and applications) is refused, and a strategy gives up after 100,000 substitutions. The program says so each time.
- Parentheses and λs can be written about 4,000 deep. Deeper text is refused with a message.

**Terms and definitions**
- Lines can end in LF, CR LF or CR. A line of Unicode spaces, such as no-break spaces, is blank too, but only tabs and plain spaces make an indent, and a comment's indent doesn't matter. Mixed tabs and spaces are reported before any other mistake in the text.
- The prompt and `--term` take exactly one entry. What I've typed at t's prompt stays there, even while I choose a name, until it's accepted or I open a term. Nothing that's typed in is saved when the program ends.
- A definition can use only its own parameters, numbers and earlier definitions. One with a free variable is refused, since a λ could capture that variable where the name is used. A parameter hides a definition of the same name.
- Spelling out a definition isn't a step: a name is only a short way to write its term.
- Defining a name, even a standard one, changes only what's read after that. The title and the lists keep earlier entries as they were typed, and flag each name that would now be read as another term, as in `[old I, free y] g I y`. A free variable stays free, and in italics, and its term doesn't use that name for the new definition.

**Picks and runs**
- My own pick stays selected through its renamings, and after its substitution the strategy picks or stops again. An undo brings back the old pick, and keeps the strategy that I chose last, even one that would stop there.
- Now's heading names the strategy that I follow if it picks the selected reduction, or else the first that does in the order of the rows. It names none if there's only one reduction.
- A run is one line of Steps, and one undo takes all of it back. It leaves the strategy's pick selected, or nothing at a stop, even if it couldn't take a step.
- A run that loops or meets a limit is reported with "The run ended:", and never as stopped. A strategy is said never to finish only when it has come back to the same term, since one that meets a limit might have finished later.

**The strategies' rows**
- The strategies are compared from the start of the term, by substitutions. Renamings are counted apart, and don't decide which is quickest. The strategies take turns, and go on counting during a run, more slowly.
- The verdict names every strategy that finished in the fewest substitutions, or says "all four tie" or "none finished". It says "still counting" only while a strategy that's still going could win or tie, to judge by its own count and whether its term has a reduction left.

**Chosen names**
- A name is refused only if it isn't one name, if it's free in the argument (as the old name is), if the renamed λ would capture a variable of that name, or if a λ of that name inside it would capture a renamed variable. So one that's used elsewhere in the term is accepted, as is one that will clash only at a later substitution, where it's renamed again. A definition's name is accepted too, and that definition is then spelled out inside the λ.
- A key that forgets an unused name does so even if it changes nothing else, and undoing a run doesn't bring the name back. Undoing the step before it forgets it too. It lasts through n, scrolling, the lists, the help and a new definition.

**The screen**
- At 80 by 24, all five rows of Strategies fit, with Now, Next, their text and at least one line of Steps. A tall term gives up rows to the remarks below it. A list of names to rename, a label or a single name that's too long for the screen is cut short with an ellipsis.
- ↑ and ↓ move only the terms under Now and Next. PgUp and PgDn move only Steps, by as many lines as are showing, as far as step 0 or the newest step. While a box is open, none of them moves what's behind it.
- Steps goes back to its newest line when I take a step, finish, undo, restart or open another term. A key that takes no step, such as Enter on a finished term, leaves it where it is.
- A tall term opens where its marks begin, or for a renaming at the row of the λ. It scrolls back there at each new term, step or pick, and when that row changes. At a renaming it also scrolls back when a name is accepted or forgotten, or I open the same term again. Otherwise it stays where I left it.
- There are 12 colors. A binder has a color of its own, which it keeps when it's copied or renamed. It borrows a spare one only while it's inside another λ of that color. λs that are inside one another never share a color, unless more than 12 are.
- A pair's label gives one meaning for each part, and prefers a number, so `pair true false` is labeled ⟨true, 0⟩.
