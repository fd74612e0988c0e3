# Reviews

## 2027-01-08, at d4121fb

**No bug found.**

### What was tried

All of it was on the built page, in Chromium.

- 162 whole games of random choices, in 54 seas across the four waters, beside a separate model of README.md's rules. Two in three were new tries from a random hunt, with reloads between. Every catch, tree (ties included), lit branch, move of the calf's and best score matched.
- Double clicks or taps on the scorecard, the waters and "Hand over to the calf", also where Send or "Start over" then appears under the pointer. Keys behind dialogs and after them, and Enter twice on "Teach again from here".
- Two tabs, in one game and in two, with a calf hunting in one of them. Storage that's full, freed again or blocked. Saves that are cut short or out of range, and thirteen odd links.
- Screenshots at 1366 by 768 and by 700 with the "isn't saved" notice, and on phones down to 320 wide.

Sound and other browsers weren't tried.

### For the owner to decide

Each of these was seen, and could fairly be what you want.

1. **"Go back to it" drops an unsaved try without asking.** Finish sea 9 in the Crossing. In a second tab, open `/?sea=3` and send a wave. In the first, teach again from hunt 7, and press "Go back to it". The try's six hunts are gone, though README.md says that a game under way is given up only after a yes. The page did say that the try wasn't saved, and it can't have had a new choice yet. Should it ask?
2. **A finished game is replaced without a question.** Finish a game, open `/?sea=3` and send a wave. Only the best score is left. That costs more now that a finished game can be taught again. Should it ask?
3. **A calf that's hunting in another tab can undo your yes.** Open one game in two tabs, in the calf's half, and start the calf in the first.
   - In the second, press "Teach again from here", wait three seconds, and say yes. The question closes, no try starts, and nothing says why.
   - Or start a new game there, and say yes. The calf's next step saves the old game back, and the new one says that it isn't saved.
4. **"Your best yet!" can be untrue.** It shows on a tie, which a try with the same choices always gives. It also shows when a finished game opens with more than the stored best, as one from an earlier version can: with 90 fish and a best of 50, New game still says "Your best: 50".
5. **Teaching again takes two presses in a game that's under way,** since it asks first. The ticket says one. README.md gives the reason.
6. **On a phone, a new try starts with its dice out of sight.** At 390 by 664, the page stays scrolled to the scorecard, so you have to scroll up to play.

## 2027-01-08, at 3fb2d10

**No bug found.** This looked where the review above didn't, and its six questions are still open.

### What was tried

All of it was on the built page, in Chromium.

- The ticket's six cases, and a new try by Tab, Space and Enter alone.
- The final report of 120 games in the four waters, beside a separate model. Every average, rank and catch on your floes matched, and Pod leader was reached in each water.
- Forty games saved in the calf's half by a real earlier build (97c3464), then finished and taught again. Only one of them got another tree.
- A calf that finishes in a hidden tab, Back and Forward around a new try, and "Skip to end" with full storage or a second tab.
- A challenge, opened in a fresh profile, and a clipboard that refuses.
- Sound, by measuring its output: it plays, and Mute holds through a reload and across tabs.
- 79 window sizes at three font sizes, high contrast, and keys with modifiers or from other layouts.
- Speed and memory. A game with the most lessons, 30, opens in about half a second, or in three on a processor slowed six times. Thirty new tries left the page at about 4 MB.

Other browsers and a screen reader weren't tried, and nobody has listened to the sound.

### For the owner to decide

Each of these was seen, and none breaks a written rule in today's program.

1. **A tab left open from before the waters can store a best that you never earned.** Leave 97c3464 open at `/?sea=1`. In today's page, play `/?sea=1&water=reef`, send at once in every hunt, and let the calf finish, for 21. The old tab follows it as an Open Sea game, and stores 42 as the Open Sea's best. It's the old build that writes this, so it matters only if one was ever published.
2. **In high contrast, the tree can seem to show the wrong branch.** With forced colors on white, no box is lit, and the limbs that the calf took are fainter than the others. Its speech still gives the right branch. The final screen marks no rank, and the dots for choices that fit are gone.
3. **A cramped window crops more than deep water.** At 961 by 700 with the "isn't saved" notice, the picture ends above the waterline, and loses the ice's label and most of the pod. At 1366 by 768 with the browser's font at 24, the final screen cuts the pod in half. At 320 wide with a scroll bar, half of the sixth die is hidden in the calf's hunts.
4. **A quick press is dropped without a sign.** For 0.4 s after each move, or a little longer on a busy machine, Roll, Send and Next floe do nothing. That stops a double click, but in sea 3 it also ignores S pressed 0.3 s after 6 and R. Neither the help nor README.md says so.
5. **The letter keys need a Latin layout.** With a Russian one, the R and S keys do nothing.
