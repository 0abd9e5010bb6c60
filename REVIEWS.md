# Reviews

## 2027-01-07, at 7c19d7f
I drove the built program on a pseudo-terminal.
- I pressed about 14,000 random keys on 367 random terms that need a renaming, and tried about 800 names at c. After each key I compared Now, Next, their colors, the five rows and the verdict with a separate model. They always agreed, and so did the choice of which names to accept.
- By hand I tried odd, pasted and 200-letter names, a definition's name, a name that's bound outside the λ or in the argument, undoing and choosing again, typing ahead, and shrinking the screen to 1 by 1 with the prompt open.
- I loaded files that were empty, cut short, repeated, not UTF-8, oddly indented or had control characters, and I ran large sums and recursions to the limits.

I saw no capture, no wrong count, no false "finished" and no panic.

### Bugs, worst first
**1. A line that's indented less than the one above is joined to it, if one has a tab and the other has spaces.**
- Input: `printf '\tplus 2 3\n  times 2 3\n' > two.lam; tmp/main two.lam`
- Right answer: two terms, which give 5 and 6, or else a message about the indents. NOTES.md says that a line continues an entry "if it's indented further than that entry's first line", and two spaces aren't further than a tab.
- What it did: with no message, it loaded the one term `plus 2 3 times 2 3`, which f finishes as `λf.λf1.λf2.λf3.λf4.λx.…`. Pasting those lines at t does the same. So does a file with eight spaces on the first line and a tab on the second.
- It's harder to notice after a definition. With `printf '\tdouble = \\n. plus n n\n    plus 2 3\ndouble 2\n'`, whose first two lines are level in an editor with 4-column tabs, the term `plus 2 3` becomes part of `double`. The title says `double 2`, and f finishes on a long term that isn't 4.

**2. A short term that keeps growing takes nearly two minutes to reach the size limit.**
- Input: `tmp/main --term 'Y succ'`, and then f.
- Right answer: "The run ended: outermost-first grew past 20,000 parts", in seconds. A student who meets Y is likely to try this term, and it takes only 39,907 substitutions. A short Python script made the same substitutions, and met the limit at the same count, in 0.4 s.
- What it did: it gave that answer after 110 s on an idle machine, with a core busy throughout. With no key pressed, the verdict says "still counting" for 104 s, and for `Y f` (under 10,000 substitutions in each row) for 56 s. The answers are right, and other keys and Esc still respond at once.

### For the owner to decide
These follow README.md or NOTES.md, but could mislead a student.
- **An indented term joins a definition above it, even past blank lines and a heading.** Load `printf 'double = \\n. plus n n\n\n# Exercises\n  plus 2 3\n\ndouble 2\n'`. With no message, `plus 2 3` becomes part of `double`, and `double 2` doesn't give 4. Should a blank line end an entry that's already complete?
- **A book's `λxy.` is read as one parameter called `xy`.** So `(λxy.xy) a b` takes one substitution, where the book takes two. Should the help say that parameters need spaces between them?
- **A term from the middle of a run is never noted as a repeat.** On `Y I`, four presses of Enter say "This is the same term as at step 2". Pressing f reaches the same term with no such note, though it does report the loop. Enter then gives the term of step 1 again, and nothing is said.
- **In a tall term, the prompt may not tell which λ is being renamed.** At 80 by 24, Now and Next open at the start of the reduction. If the clash is two or more lines further on, neither shows a `!` or a `+` until you scroll. The prompt says just "λy", though there may be several, and the terms can't be scrolled while it's open.
- **A chosen name can be renamed again** (the second open question in NOTES.md). On `(λx z y. x z y) y w`, `w` is accepted with no warning, and later becomes w1. The student's row ends with 2 renamings, and each strategy's with 1.
