# Notes

## Open questions
- The ticket doesn't say which well-formed names to refuse. Should a name be accepted if it leaves the term the same term but still clashes, as z does in `(λx y. x y x) (y z)`? It's refused, since the same λ would need renaming again at once.
- Should a name be refused if it will clash only at a later substitution, as w does in `(λx z y. x z y) y w`? It's accepted, so my row can have more renamings than the strategy's.

## Rules that must always hold
1. A substitution never captures a free variable.
2. Renaming is a step of its own. It happens only when a name would clash, and it leaves the term the same term, whoever chose the new name.
3. Terms that differ only in their bound names count as the same term, and no others do.
4. A term is called finished only when no reduction remains anywhere inside it.
5. The screen tells the truth: a variable has its binder's color, the step that's shown is the step that's taken, and a label or a name stands for just that term.
6. Each of the four strategies' rows has the counts that I'd get by stepping through it myself with the program's own names, and a term that never finishes doesn't hang the program.
7. I can bring every line of Steps into view without undoing anything.
8. Scrolling never changes my term, my selection or my counts.
9. Every key that the help names does what the help says.
10. Call-by-name and call-by-value never pick a reduction inside a λ, and call-by-name never picks one inside an argument. Each stops only when its rule leaves it none.
11. A stopped term is never called finished, and a stopped strategy is never called quickest.
12. A renaming that I take has exactly the name that Next showed, and an accepted name is never altered.
13. Choosing a name takes no step, and never changes the four strategies' rows.
14. A line joins the entry above it only if no blank line comes between them, and it's indented further however wide a tab is.
15. Going faster changes no term, count, label or verdict.
16. Every renaming opens with the λ that it renames in view.

## Other rules
- A term of more than 20,000 parts (variables, λs and applications) is refused, and a strategy gives up after 100,000 substitutions. The program says so each time, and never calls such a term finished.
- Spelling out a definition isn't a step: a name is only a short way to write its term.
- Parentheses and λs can be written about 4,000 deep. Deeper text is refused with a message.
- A line of Unicode spaces, such as no-break spaces, is blank too, but only tabs and plain spaces make an indent. A comment's indent doesn't matter. Mixed tabs and spaces are reported before any other mistake in the text. Lines can end in LF, CR LF or CR. The prompt and `--term` read lines as a file does, and refuse more than one entry.
- A definition can use only its own parameters, numbers and earlier definitions. One with a free variable is refused, since a λ could capture that variable where the name is used. A parameter hides a definition of the same name.
- Defining a name again, even a standard one, changes only what's read after that. The title and the lists keep earlier entries as they were typed, and flag each name that would now be read as another term, as in `[old I, free y] g I y`.
- A free variable stays free, and in italics, if its name is defined later. That definition isn't written by its name in such a term.
- There are 12 colors. A binder has a color of its own, which it keeps when it's copied or renamed. It borrows a spare one only while it's inside another λ of that color. λs that are inside one another never share a color, unless more than 12 are.
- A strategy is said never to finish only when it has come back to the same term. One that ends at a limit is reported as such, since it might have finished later.
- The strategies are compared from the start of the term, by substitutions. Renamings are counted apart, and don't decide which is quickest.
- The verdict names every strategy that finished in the fewest substitutions, or says "all four tie" or "none finished". It says "still counting" only while a strategy that's still going could win or tie, to judge by its own count and whether its term has a reduction left. The strategies take turns, and keys work meanwhile. They go on counting during a run, more slowly.
- Where the strategy that I follow would pick but has stopped, nothing is selected, and Enter, Space and f take no step. → selects the first reduction, and ← the last. My own pick stays selected through its renamings, and after its substitution the strategy picks or stops again.
- Now's heading names the strategy that I follow if it picks the selected reduction, or else the first that does in the order of the rows. It names none if there's only one reduction.
- An undo brings back the old pick, and keeps the strategy that I chose last, even one that would stop there.
- A name that I choose is refused only if it isn't one name, if it's free in the argument (as the old name is), if the renamed λ would capture a variable of that name, or if a λ of that name inside it would capture a renamed variable. A name that's used elsewhere in the term is accepted. So is a definition's, and that definition is then spelled out inside the λ.
- A name that I haven't used yet is forgotten at ←, →, a strategy's key, f or r, even if the key changes nothing else, and undoing a run doesn't bring it back. It's also forgotten if I undo the step before it. It lasts through n, scrolling, the lists, the help and a new definition.
- The prompt for a name leaves alone what I'd typed at t's prompt.
- A run that loops or meets a limit is reported with "The run ended:". "Stopped" is only for a strategy that has no pick.
- A pair's label gives one meaning for each part, and prefers a number, so `pair true false` is labeled ⟨true, 0⟩.
- At 80 by 24, all five rows of Strategies fit, with Now, Next, their text and at least one line of Steps.
- A run to the end is one line in the list of steps, and one undo takes all of it back. It leaves the strategy's pick selected, or nothing at a stop, even if it couldn't take a step.
- PgUp and PgDn move Steps by as many lines as are showing, and stop at step 0 and at the newest step. They never move the terms under Now and Next, and ↑ and ↓ never move Steps. While a box is open, none of them moves what's behind it.
- Taking a step, finishing, undoing, restarting or opening another term brings the newest line of Steps into view. A key that takes no step, such as Enter on a finished term, leaves Steps where it is.
- A tall term scrolls to its marks at each new step or pick, and gives up rows to the remarks below it. For a substitution, that's where the marks begin. For a renaming, it's the row of the λ, under Now and Next, and both go back there when I choose a name or open the same term again. A list of names to rename, a label or a single name that's too long for the screen is cut short with an ellipsis.
- Terms and definitions that are typed in last until the program ends. Nothing is saved.
