# Reviews

## 2027-01-07, at 7c19d7f
I drove the built program on a pseudo-terminal.
- I pressed about 14,000 random keys on 367 random terms that need a renaming, and tried about 800 names at c. After each key I compared Now, Next, their colors, the five rows and the verdict with a separate model. They always agreed, and so did the choice of which names to accept.
- By hand I tried odd, pasted and 200-letter names, a definition's name, a name that's bound outside the λ or in the argument, undoing and choosing again, typing ahead, and shrinking the screen to 1 by 1 with the prompt open.
- I loaded files that were empty, cut short, repeated, not UTF-8, oddly indented or had control characters, and I ran large sums and recursions to the limits.

I saw no capture, no wrong count, no false "finished" and no panic.

### Bugs, worst first
**1. A line that's indented less than the one above is joined to it, if one has a tab and the other has spaces.**
- Input: `printf '\tplus 2 3\n  times 2 3\n' > two.lam; tmp/main two.lam`
- Right answer: two terms, which give 5 and 6, or else a message about the indents. NOTES.md says that a line continues an entry "if it's indented further than that entry's first line", and two spaces aren't further than a tab.
- What it did: with no message, it loaded the one term `plus 2 3 times 2 3`, which f finishes as `λf.λf1.λf2.λf3.λf4.λx.…`. Pasting those lines at t does the same. So does a file with eight spaces on the first line and a tab on the second.
- It's harder to notice after a definition. With `printf '\tdouble = \\n. plus n n\n    plus 2 3\ndouble 2\n'`, whose first two lines are level in an editor with 4-column tabs, the term `plus 2 3` becomes part of `double`. The title says `double 2`, and f finishes on a long term that isn't 4.

**2. A short term that keeps growing takes nearly two minutes to reach the size limit.**
- Input: `tmp/main --term 'Y succ'`, and then f.
- Right answer: "The run ended: outermost-first grew past 20,000 parts", in seconds. A student who meets Y is likely to try this term, and it takes only 39,907 substitutions. A short Python script made the same substitutions, and met the limit at the same count, in 0.4 s.
- What it did: it gave that answer after 110 s on an idle machine, with a core busy throughout. With no key pressed, the verdict says "still counting" for 104 s, and for `Y f` (under 10,000 substitutions in each row) for 56 s. The answers are right, and other keys and Esc still respond at once.

### For the owner to decide
These follow README.md or NOTES.md, but could mislead a student.
- **An indented term joins a definition above it, even past blank lines and a heading.** Load `printf 'double = \\n. plus n n\n\n# Exercises\n  plus 2 3\n\ndouble 2\n'`. With no message, `plus 2 3` becomes part of `double`, and `double 2` doesn't give 4. Should a blank line end an entry that's already complete?
- **A book's `λxy.` is read as one parameter called `xy`.** So `(λxy.xy) a b` takes one substitution, where the book takes two. Should the help say that parameters need spaces between them?
- **A term from the middle of a run is never noted as a repeat.** On `Y I`, four presses of Enter say "This is the same term as at step 2". Pressing f reaches the same term with no such note, though it does report the loop. Enter then gives the term of step 1 again, and nothing is said.
- **In a tall term, the prompt may not tell which λ is being renamed.** At 80 by 24, Now and Next open at the start of the reduction. If the clash is two or more lines further on, neither shows a `!` or a `+` until you scroll. The prompt says just "λy", though there may be several, and the terms can't be scrolled while it's open.
- **A chosen name can be renamed again** (the second open question in NOTES.md). On `(λx z y. x z y) y w`, `w` is accepted with no warning, and later becomes w1. The student's row ends with 2 renamings, and each strategy's with 1.

## 2027-01-07, a second look, at 4b4a041
The code is the same as in the review above, so its two bugs are still there. I drove the built program on a pseudo-terminal, and looked where that review didn't.
- I sent 214 random sessions (about 9,000 keys, through every list and prompt, with definitions, scrolling, Tab and stray pastes) once a key at a time and once in a single burst. The last screens always agreed.
- I scrolled through 60 random tall terms at several widths, half of them after a resize, and rebuilt each from the screen. Nothing was cut off.
- I ran all 13 standard terms and 25 heavier ones (powers, factorials, lists, and Y on many functions), and timed the keys afterwards. During a run I resized the screen, pressed Ctrl-C and closed the terminal.
- I loaded files through a link and a named pipe, and replaced one while it was open. I defined standard names again, listed entries that are taller than their box, and checked the line and column given for about 25 mistakes.

I saw no wrong result, no wrong label and no panic.

### Bugs
**1. With a long list of pairs under Now, every key lags, and the rows take minutes.**
- Input: `tmp/main --term 'Y (pair 1)'`, the usual endless list of ones. Press f, and wait about 20 s for "The run ended: outermost-first grew past 20,000 parts."
- Right answer: keys respond at once, and the rows end about as soon as they would have without f. NOTES.md says that "keys work meanwhile", and that the rows go more slowly only during a run. `Y pair` and `Y not` end at the same size, and there a key takes 0.04 s.
- What it did: each key took 0.3 s, even with all the counting over and the machine idle. 100 presses of ↑, as from holding it for three seconds, kept the program from answering any other key for 28 s. At t, `times 2 3` took 2.7 s to appear.
- The rows said "still counting" for another 315 s after the run had ended. With no key pressed, they end in 44 s.
- A run that goes on from such a term is slow too. I pressed Esc at 5,028 substitutions, and then f. The last 1,624 took 59 s, where all 6,652 in one run took 22 s.
- `Y (λr s. s 1 r)` lags as much, and the finished `1000 (pair 1) nil` takes 0.06 s a key.

**More on bug 2 above.** `tmp/main --term 'Y K'` and then f is a worse case. It took 440 s to end, with other runs on the machine's other cores.

### For the owner to decide
These follow README.md or NOTES.md, but could mislead a student or lose her work.
- **"Quickest" can name a slower strategy, if a quicker one met the size limit.** On `(λx. K I (x x x (I I I))) 40`, the verdict names outermost-first and call-by-name, with 3 substitutions to innermost-first's 5. With 4000 in place of 40 those counts would be the same, but it says "quickest: innermost-first". The other rows do say that they grew too large. Should the verdict say so too, when such a row's count is lower than the winner's?
- **One key drops every step, and u doesn't bring them back.** r does so without asking, and it's next to t and f on the keyboard. So does l and then Enter, which opens the current term afresh. Should u undo a restart?
- **Opening a term from the list empties t's prompt.** A half-typed definition lasts through Esc and a look at the list, but not through opening a term there.
