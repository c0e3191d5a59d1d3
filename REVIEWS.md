# Reviews

## 2027-01-09, at 22ad446

U, D, L and R are steps. A square is (column, row), counted from 1 at the top left. All of this was seen in the built site, in Chromium 156.

### Bugs

**1. Back can bring up an older walk and plan, and the next move then overwrites the newer ones.** It takes just one tab.

- Input: load `?yard=3` and walk UR. Load `?yard=5` and then `?yard=3` as links or from the address bar, and not from the list of yards. Walk RRRUU, which makes 7 steps, and draw a plan with her head on (3, 3), grown LL. Press the browser's Back twice, which returns to `?yard=3`.
- Right: 7 steps, with the plan. README.md says "However that yard is opened again, she's lying as she was left", and that the plan is kept.
- Seen: 2 steps and no plan, with no warning. After one step R, the saved walk is URR, and the 7 steps are gone for good. Placing a part likewise replaces the saved plan.
- A shorter way, as with a bookmark: in a new browser, load the bare address twice, walk LUUURRRR, and press Back. Yard 1 shows 0 steps and not 8. Step U and load it again, and it has 1.

**2. A hint's letter makes a listed word with hers for a moment, while she slides.** This one is small.

- Input: open `?yard=2028-08-09`, take one hint, and walk URRRRUUURUURD. The word down column 6 rightly shows S_AT. Step R.
- Right: the hint's H stays away until her S has left its gap. README.md says that a hint's letter "is held back while it would make a listed word with her own letters".
- Seen: the H is drawn at once, under her S, and the canvas reads SHAT for two frames. From one step earlier, a click on (8, 2) shows it for four. The list of words is right throughout.

### For the owner to decide

These are gaps that README.md names or leaves open, so they aren't counted as bugs.

- **Listed words show in a row or a column, where they aren't the whole of one of the yard's words.** In 11 of 2027's days, the shortest route that the search finds passes through such a pose.
  - Yard 18, after UURRD: her sweater reads NIG across, with GER just below and round the bend, so it looks like the whole slur. The par route shows NIG twice too.
  - 2027-07-21, after URUUUURRRDDDL, which is on the par route: a block and four of her letters read CUNTS across row 2.
  - 2027-08-20: the winning pose at par reads ASS down column 6.
  - Some yards open with one on their blocks, such as `longest-377` with _RAPE and 2027-09-06 with B_ASS. That was so in 14 of the 8,248 yards tried.
- **"She can get there" may be said of a plan that she can't be walked to,** since every way to it wins first. In yard 4, put her head on (5, 1) and grow LLLDL, for CAP and CUT. The remark says that she can get there from where she is, but she always stops two steps short, at NAP and NUT. Of the numbered yards, only 1 and 4 have such poses.
- **One damaged score hides them all.** With one of three saved scores edited to `"steps":"x"`, the good score for yard 1 no longer shows, and the next win leaves only itself in the saved scores. The old text stays under `scores.unread`, which the page doesn't offer. Walks and plans lose only the damaged one.
- **A hint's first paw print covers about half of the letter ahead of her nose.** In yard 18, on a phone 320 wide, the hint's R of POLAR can't be told from a P or a B.

### What was tried and held

- About 8,000 random keys and clicks, in yards picked from 25, checked against a separate model: steps, words, spoken names, best scores, plans, whether she can get there, the steps that a hint asks to undo, and which letters are drawn on which squares. That included undoing, starting over and getting it back, and reopening yards.
- A separate search for each numbered yard's par. Building 730 days and 7,500 fresh yards, of which the slowest opened in 0.6 s.
- Walks of 3,000 steps in the largest yards, where a hint or a plan's answer took at most about 0.2 s.
- Two tabs in different yards, 52 yards against the limit of 50, blocked storage, and odd addresses.
- Keys while a dialog is open or a disabled button has the focus, held Enter, Caps Lock, and planning and walking by touch at 320 by 568.

No other browser, real phone, screen reader or speaker was tried.
