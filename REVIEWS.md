# Reviews

## 2027-01-09, at 22ad446

U, D, L and R are steps. A square is (column, row), counted from 1 at the top left. All of this was seen in the built site, in Chromium 156.

### Bugs

**1. Back can bring up an older walk and plan, and the next move then overwrites the newer ones.** It takes just one tab.

- Input: load `?yard=3` and walk UR. Load `?yard=5` and then `?yard=3` as links or from the address bar, and not from the list of yards. Walk RRRUU, which makes 7 steps, and draw a plan with her head on (3, 3), grown LL. Press the browser's Back twice, which returns to `?yard=3`.
- Right: 7 steps, with the plan. README.md says "However that yard is opened again, she's lying as she was left", and that the plan is kept.
- Seen: 2 steps and no plan, with no warning. After one step R, the saved walk is URR, and the 7 steps are gone for good. Placing a part likewise replaces the saved plan.
- A shorter way, as with a bookmark: in a new browser, load the bare address twice, walk LUUURRRR, and press Back. Yard 1 shows 0 steps and not 8. Step U and load it again, and it has 1.

**2. A hint's letter makes a listed word with hers for a moment, while she slides.** This one is small.

- Input: open `?yard=2028-08-09`, take one hint, and walk URRRRUUURUURD. The word down column 6 rightly shows S_AT. Step R.
- Right: the hint's H stays away until her S has left its gap. README.md says that a hint's letter "is held back while it would make a listed word with her own letters".
- Seen: the H is drawn at once, under her S, and the canvas reads SHAT for two frames. From one step earlier, a click on (8, 2) shows it for four. The list of words is right throughout.

### For the owner to decide

These are gaps that README.md names or leaves open, so they aren't counted as bugs.

- **Listed words show in a row or a column, where they aren't the whole of one of the yard's words.** In 11 of 2027's days, the shortest route that the search finds passes through such a pose.
  - Yard 18, after UURRD: her sweater reads NIG across, with GER just below and round the bend, so it looks like the whole slur. The par route shows NIG twice too.
  - 2027-07-21, after URUUUURRRDDDL, which is on the par route: a block and four of her letters read CUNTS across row 2.
  - 2027-08-20: the winning pose at par reads ASS down column 6.
  - Some yards open with one on their blocks, such as `longest-377` with _RAPE and 2027-09-06 with B_ASS. That was so in 14 of the 8,248 yards tried.
- **"She can get there" may be said of a plan that she can't be walked to,** since every way to it wins first. In yard 4, put her head on (5, 1) and grow LLLDL, for CAP and CUT. The remark says that she can get there from where she is, but she always stops two steps short, at NAP and NUT. Of the numbered yards, only 1 and 4 have such poses.
- **One damaged score hides them all.** With one of three saved scores edited to `"steps":"x"`, the good score for yard 1 no longer shows, and the next win leaves only itself in the saved scores. The old text stays under `scores.unread`, which the page doesn't offer. Walks and plans lose only the damaged one.
- **A hint's first paw print covers about half of the letter ahead of her nose.** In yard 18, on a phone 320 wide, the hint's R of POLAR can't be told from a P or a B.

### What was tried and held

- About 8,000 random keys and clicks, in yards picked from 25, checked against a separate model: steps, words, spoken names, best scores, plans, whether she can get there, the steps that a hint asks to undo, and which letters are drawn on which squares. That included undoing, starting over and getting it back, and reopening yards.
- A separate search for each numbered yard's par. Building 730 days and 7,500 fresh yards, of which the slowest opened in 0.6 s.
- Walks of 3,000 steps in the largest yards, where a hint or a plan's answer took at most about 0.2 s.
- Two tabs in different yards, 52 yards against the limit of 50, blocked storage, and odd addresses.
- Keys while a dialog is open or a disabled button has the focus, held Enter, Caps Lock, and planning and walking by touch at 320 by 568.

No other browser, real phone, screen reader or speaker was tried.

## 2027-01-09, a second look, at 59b7de9

The code is the same as above, so that review's findings stand. This one went where it didn't. The bugs were seen in the built site, in Chromium 156. Sizes are the page's, in CSS pixels, and phones were emulated.

### Bugs

**1. The yard vanishes in a small window that's wider than it's tall,** such as half of a phone's split screen, or a browser zoomed to 400%.

- Input: open `?yard=1` at 360 by 330.
- Right: a yard that can be seen and played. README.md has it fitting "phones from 320 pixels wide", and at 360 by 361 it does show.
- Seen: the panel fills the window, and the yard is 0 pixels wide. There's nothing to scroll to, and the list of words is hidden too. It's the same at 320 by 200. At 412 by 380 the whole yard is 52 pixels wide, and at 480 by 320 it's 120.

**2. The first hint shows nothing when her wrong letters fill the gaps,** which is just when a player would ask for one. It still counts, so pressing again gives away the way.

- Input: in yard 1, walk URUU, which makes DWG, and press H. Or in yard 2, walk URRUUUU and click Hint.
- Right: the player learns which letters would do, or at least that a hint was given. README.md says "first the letters, then the way".
- Seen: with reduced motion, the page is the same pixel for pixel, and so are the remark and the spoken names. The button seems dead. A second press shows the paw prints, with the letters never having shown.
- Likewise on a phone at 390 by 700, with her head in the gap: in yard 1, walk URU and take a hint. The remark says "The faint letters would do", and there's no faint letter anywhere on the screen.

**3. The snow, its squares and the fence don't come back after the browser's graphics restart.** This one is small.

- Input: open `?yard=12` with an accelerated canvas, and end the GPU process, as a driver's reset would. Here that was DevTools' `Browser.crashGpuProcess`, on SwiftShader.
- Right: the whole picture returns, since the browser restores both canvases.
- Seen: she, the blocks and the yard's trees return on plain dark blue, with no squares to count and no edge to the yard. It stays so through steps, Undo, Start over and planning. Resizing the window brings it back.

### For the owner to decide

- **The list of words is hidden in every upright window, and in any up to 620 tall.** That's phones, but also a tablet at 820 by 1180, half a desktop at 960 by 1000, and a laptop at 1280 by 600, which has ample room for it. The style sheet means to, but README.md doesn't say so. There, the ticket's case 3, "the list still shows the faint E", holds only for a screen reader.
- **Her tail covers a hint's letter in the gap that she has just left.** In yard 2, take a hint and walk URRUURRUUL. At 390 by 700, the E of SLED looks like an L.
- **An upright page under about 555 tall has to be scrolled to reach all of its buttons.** At 320 by 454, which is about what a browser's bars leave of a 320 by 568 phone, the arrows, Undo, Hint, Start over and Plan are all off the screen.
- **The letter keys go by the letter typed, and not by the key.** With a Russian layout, the keys for W, P and H did nothing. The arrows and buttons still work.

### What was tried and held

- **All 3,000,000 fresh yards, and every day from 2027 to 2126,** built by a native copy of the rules. None panicked or failed to finish, and the slowest took about 0.6 s. A separate model found each one's route legal and winning. For 3,730 of them it searched every pose, and found the same par and no listed word as one of the yard's words.
- 52 built yards in the browser, 12 or more of them replacements, had the same words and par as the native copy, and saved their wins under the right names.
- About 1,700 moves of random drags in those yards, by mouse and finger, agreed with a separate model. That included skipped squares, undoing in mid-drag, cancelled touches, and resizing or turning the screen between drags.
- The day's yard in Thai, Persian, Arabic, Japanese and Turkish locales, from UTC-11 to UTC+14. Forced colors.
- A win with full storage, which warns. A win just before a dialog opens, a double click outside a dialog, and keys with Ctrl, Alt and Shift. Tones start in the real AudioContext from the first key.

No other browser, real phone, screen reader or speaker was tried.
