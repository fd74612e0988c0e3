# Reviews

## 2027-01-08, at d4121fb

**No bug found.**

### What was tried

All of it was on the built page, in Chromium.

- 162 whole games of random choices, in 54 seas across the four waters, beside a separate model of README.md's rules. Two in three were new tries from a random hunt, with reloads between. Every catch, tree (ties included), lit branch, move of the calf's and best score matched.
- Double clicks or taps on the scorecard, the waters and "Hand over to the calf", also where Send or "Start over" then appears under the pointer. Keys behind dialogs and after them, and Enter twice on "Teach again from here".
- Two tabs, in one game and in two, with a calf hunting in one of them. Storage that's full, freed again or blocked. Saves that are cut short or out of range, and thirteen odd links.
- Screenshots at 1366 by 768 and by 700 with the "isn't saved" notice, and on phones down to 320 wide.

Sound and other browsers weren't tried.

### For the owner to decide

Each of these was seen, and could fairly be what you want.

1. **"Go back to it" drops an unsaved try without asking.** Finish sea 9 in the Crossing. In a second tab, open `/?sea=3` and send a wave. In the first, teach again from hunt 7, and press "Go back to it". The try's six hunts are gone, though README.md says that a game under way is given up only after a yes. The page did say that the try wasn't saved, and it can't have had a new choice yet. Should it ask?
2. **A finished game is replaced without a question.** Finish a game, open `/?sea=3` and send a wave. Only the best score is left. That costs more now that a finished game can be taught again. Should it ask?
3. **A calf that's hunting in another tab can undo your yes.** Open one game in two tabs, in the calf's half, and start the calf in the first.
   - In the second, press "Teach again from here", wait three seconds, and say yes. The question closes, no try starts, and nothing says why.
   - Or start a new game there, and say yes. The calf's next step saves the old game back, and the new one says that it isn't saved.
4. **"Your best yet!" can be untrue.** It shows on a tie, which a try with the same choices always gives. It also shows when a finished game opens with more than the stored best, as one from an earlier version can: with 90 fish and a best of 50, New game still says "Your best: 50".
5. **Teaching again takes two presses in a game that's under way,** since it asks first. The ticket says one. README.md gives the reason.
6. **On a phone, a new try starts with its dice out of sight.** At 390 by 664, the page stays scrolled to the scorecard, so you have to scroll up to play.
