# Teach the Calf to Roll

A keep-and-reroll dice game. You hunt ten ice floes while a young orca watches, and it turns your choices into a small tree of questions. Then it hunts ten more without you. Your score is the fish from both halves, so a clear lesson can be worth more than a clever exception.

It's written in Stet, whose web pages are experimental. It has been tried only in Chromium.

    stet run --watch    # serves it at http://127.0.0.1:8080 (needs Node 22.15 or later)
    stet test --scripts # the page tests need Chromium, and the scripts need Python 3.10 too
    stet prove
    stet release        # writes the site to site/dist, to be served at the top of a site

## How to play

- **Matching dice add up to a wave.** Three 5s make a wave of 15, which reaches the fish on every ledge up to 15. Four alike tip thin ice and five tip thick ice, which gets every fish.
- **Keep one number and roll the other dice,** up to three times, or stop and send your best wave, whatever is picked. That's the set that catches most, and the tallest of those that tie. You can switch numbers between rolls. After the last roll, or with six alike, the wave goes by itself.
- **The first roll or two are safe.** The rest are risky: if one adds no match, you lose the floe.
- **Watch the tree.** Before each choice, the calf shows what it would do. Open a rule to see the choices that taught it, or a hunt on the scorecard to look back at its decisions. From one of your own, you can teach again.

The keys are 1 to 6 to pick, R to roll, S to send, N for next and P to start or pause the calf. The letter keys need a Latin layout.

For about 0.4 seconds after a move, a press of Roll, Send or Next floe is ignored, by key or by pointer. That's so a double click can't take a risky roll.

## The four waters

A sea's number gives the same ledges, fish, safe rolls and throws in all four.

- **The Open Sea** has just the rules above. A first visit starts there.
- **The Glacier.** Its ice never tips, even with six alike, so only height counts.
- **The Reef.** Its ice is thin or thick, as in the Open Sea. A wave taller than 16 breaks on the reef: it catches nothing and tips nothing. A set is still every die that shows its number. Rolling one past 16 isn't a collapse, so the hunt goes on, and you can switch numbers. The page warns you when the kept set is too tall, or one more match would make it so.
- **The Crossing.** In each half, hunts 1, 3, 5, 7 and 9 are Glacier floes, and the rest are Reef floes.

New game and Teach a new calf offer the four, and choosing one starts a random sea in it. If your game is under way, you're then asked whether to leave it. Backing out of either changes nothing, though a calf that was hunting stays paused.

## Teaching again

The look back at each of your hunts has a button, "Teach again from here". It starts a new try in the same sea and water, at that hunt's first roll, with nothing picked. Your earlier hunts keep their catches and lessons. That hunt and all the later ones, the calf's too, are cleared, and the tree is the one that the remaining lessons give. The page scrolls to the floe, the dice and their buttons, as it does whenever a button opens another game.

The new try is a game like any other. It's saved in place of the old one, and its score can become your best in that water. A best that you've already earned stays.

In a finished game, one press does it. If your game is under way, and the try would lose a choice of yours or go back to an earlier hunt, you're asked first, as you are for a new game. That's because a game under way is given up only after a yes. Backing out leaves the game as it was, with the look back closed.

## Saving and sharing

The browser keeps a best score for each water, and one game, with its water. A save or a best score from before there were waters belongs to the Open Sea.

A link such as `/?sea=3` gives a friend the same floes and dice, and `&water=glacier`, `reef` or `crossing` gives the water. No water, or an unknown one, means the Open Sea. Without a valid sea, the water is ignored.

The same sea in another water is another game. If your saved game has a lesson in it and isn't over, any other game offers the way back to it, and asks before a move of yours replaces it. Until then, that other game isn't saved. If it's under way too, "Go back to it" asks first, as New game does.

Two tabs in the same sea and water play one game, though a try that has never been saved stays in its own tab, if following the other would lose any of it. A yes is about the game with the choices that it had when you were asked, however far a calf in another tab gets meanwhile. If another tab makes or clears a choice in the game on your table, the yes lapses, and the page says why nothing happened. If it does that to the saved game that you agreed to replace, that game stays saved, and yours doesn't replace it.

A calf's steps save only the game that's already saved. So if you give up a game while its calf is hunting in another tab, that calf can go on, but its tab says that the game isn't saved. That calf never saves over the new game, even before its first lesson or once it's over. The browser has no lock on its storage, so if two tabs save within a few milliseconds of each other, one of the saves can still be lost.

A saved game's tree is learned again when it opens, so one from an earlier version may get another tree and score. It keeps your own hunts and lessons, and opens in the same hunt, with the calf's earlier hunts as today's tree plays them. A finished game stays finished, and opening it doesn't raise your best score, even if the game now scores more. It counts only if its water has no best score at all.

## How the calf learns

Each time you roll or send, what you saw and what you chose make a lesson. How it turned out doesn't count, and nor does a wave that went by itself. The calf has eleven questions that it can ask, such as "Is the next roll safe?", and nine habits, such as "Keep the biggest set".

The questions go by the floe's real rules. Glacier ice isn't thin, and a wave that would break has no fish in reach. A floe is one match from tipping only if it isn't tipped yet, and one more die in some set would really tip it.

**A rule names only a number that you kept on its branch.** "Keep 2s, or the nearest", and the same rule for 3s, 4s or 5s, is allowed only where you kept that very number in a lesson that reaches that rule. Keeping it on another branch doesn't count. The other five habits name no number, and are allowed anywhere. A tree is allowed if all of its rules are.

The calf searches the allowed trees of up to four questions, with up to three on a branch, for the one that repeats most of your choices. A tie goes to the smaller tree, and then to a fixed order: the top question that comes first on the page of help, then the smaller yes side, and so on down each side. A rule takes the first allowed habit that fits best, in the order of calf/habit.stet. With no lessons, it has no tree.

At the end it's ranked by its average on 1,000 practice floes, which are the same for every calf in that water. In the Crossing they alternate, Glacier first. The rank isn't part of the score.

| | Splasher | Wave maker | Floe tipper | Pod leader |
|-|-|-|-|-|
| The Open Sea | 30 | 44 | 51 | 56 |
| The Glacier | 25 | 36 | 42 | 46 |
| The Reef | 21 | 31 | 35 | 39 |
| The Crossing | 22 | 33 | 38 | 42 |

## The rules that it keeps

The rules below are proved of the code in rules/, calf/ and saving.stet (and app.stet, for the last one), unless it crashes or hangs. Two things that they all rely on are only tested:

- **The page:** what it draws, which step a button takes, and how it reads a link.
- **Getting a saved game back.** A reload, or a second tab, plays the game again from its saved steps. That this brings back the same hunts, lessons and score isn't proved, for a new try or for any other game.

These are proved:

- **The calf's rules come only from choices that you made.** The lessons are just the choices that were played in your hunts, in order. Every rule repeats at least one of them on its own branch, and no other allowed habit would repeat more.
- **A rule never names a number that you didn't keep on its branch.** That the other habits have no number in their words is only tested.
- **The same lessons always give the same tree.** Nothing else in a game affects its tree. Which tree wins a tie is only tested.
- **The tree is small, and the best of its size.** It has at most four questions, and at most three on a branch. No allowed tree within those limits repeats more of your choices, or as many with fewer questions.
- **Each decision comes with the branch that it followed.** That branch is in the tree, follows the calf's answers for those dice, and ends at the rule that made the choice. The calf always plays that choice, and a look back finds the same one. That its answers are right is only tested.
- **The calf always reaches a decision,** unless the browser runs out of memory for following a branch.
- **A habit keeps the set that suits it best:** the biggest, the tallest or the nearest to its number. A tie goes to the higher number.
- **Nobody keeps a die that wasn't rolled,** whatever the tree. Each die shows what it landed on in one of that hunt's throws so far. A reroll leaves the kept dice as they were, and the others land as the next throw says. Drawing a sea's throws is only tested.
- **The calf hunts alone.** Each half has ten hunts, which are the sea's own whatever you chose before. You can make any legal choice in the first half, and none in the second, when the lessons no longer change.
- **A wave collapses if a risky roll adds no die to it, and at no other time.** Otherwise it waits until you send it, make the third reroll, or have six alike. Unless it breaks on a reef, it gets the fish on the ledges that it reaches, or all of them if it tips the ice. No other set on the table would have caught more.
- **A wave taller than 16 never catches a fish at a reef, and glacier ice never tips,** whoever hunts.
- **A game stays in the water that it began in.** Every hunt of both halves has that water's kind of floe: neither a glacier nor a reef in the Open Sea, and each in turn in the Crossing. A game is saved with its water and opens in it, and a link to another water opens a game with none of the saved steps.
- **The score counts each hunt once.** A hunt can't be skipped, and one that's over stays as it ended for the rest of that try.
- **A new try keeps your earlier hunts exactly as you played them.** It's in the same sea and water, at the chosen hunt's first roll, with none of the later hunts or the calf's.
- **The calf remembers nothing from a hunt that was cleared.** A new try's lessons are just the choices in the hunts that were kept, and its tree is the one that they give.
- **Saving never loses a choice of yours from a game that's under way,** or takes it back to an earlier hunt or an earlier step of an unfinished one, unless you give that game up. A game is under way from its first lesson until it's over, and the same sea in another water is another game. Giving up a game doesn't give up one with a choice more or less, such as a new try of it. Any other save goes ahead if the browser has room, apart from a calf's in the next rule. That every save goes through these rules is only tested.
- **A calf's steps never bring back a game, or stop you from saving over the one that you gave up.** If a game is saved, then after a step of any tab's calf it has the same sea, water and choices, and one that's still being taught isn't touched. That the page then carries out your yes, or says why it lapsed, is only tested.
- **A game under way is given up only after a yes in a dialog.** That goes for the game that the browser has saved, and for the one on the table, saved or not, whichever button swaps it for another. Nor does following another tab lose any of a try that's marked as never saved. Marking it is only tested, and so is that the dialog is about the game that's given up, and that only session's `open` swaps games.

These are only tested:

- That each question and rule means what its words say. A model that goes by the words is tried on every set of six dice, and for the questions, on twenty floes each of the Open Sea, the Glacier and the Reef.
- That a tie goes to the fixed order, which is compared with a list of every small allowed tree, and that the order of the lessons doesn't matter.
- That a saved game comes back the same, and that one saved with any other tree opens in the same hunt with all of your choices. Two games that the first version saved are pinned, and so are the total scores of a hundred others. If those change, so do people's saved games.
- That a new try is the very game that you had at that hunt's first roll, saved steps and all, so that it ends with the same tree, score and rank as a fresh game with the same choices. Also that a reload opens it, that a best stays, and that a second tab follows it and doesn't bring back the cleared hunts.
- That an Open Sea game keeps the tree, score and rank that it had before there were waters. The pinned games are all in the Open Sea.
- That a sea has the same ledges, fish, safe rolls and throws in every water.
- That a game changes only its own water's best score. Each is stored under its own key.
- That every sea gives the calf at least one lesson, that first rolls and rerolls are fair, and the odds and the final report.
- That a branch is shown in full. Each branch of a tree with four questions is read back from the speech, the diagram's boxes and limbs, and the look back, along with the choices that taught its rule.
- The rest of the page: its controls and keys, its text and figures, saving, choosing a water, and two tabs in one game or in two waters. In a window of 1366 by 768, that the buttons stay put, the scorecard shows whole, and no orca crosses the picture's bottom edge as a wave goes or on the final screen. On the canvas, the wave's height, the words on the ledges, the ice and the reef, the reef's line, the glacier's wall, the coral, a wave that's too tall and its foam, and which fish are gold or gone.
- That from 300 wide upwards, at the usual font size, the ledges' heights, the ice's label, the dice and the buttons are whole, and nothing scrolls sideways. Where they can't all fit, the page scrolls down. Both halves and the end are tried in 33 windows. Also that a new try starts in view, in four windows, and that backing out doesn't scroll.
- That the lit branch's boxes and limbs are brighter than the rest. A page test can't see a style, so test/lit-branch.py reads a screenshot, and runs only with `--scripts`.
- That the page keeps its own colors in high contrast, on white and on black. test/high-contrast.py has Chromium force its colors, and compares every element's, and pictures of the tree and the ranks, with the usual ones. That the usual dots and the marked rank are plain to see was checked only by eye.

The rest of the canvas and the styles were checked only by eye. The tests run the sound code, but nobody has listened to it.

## The code

Everything is in site/src, apart from the scripts in test/.

| | |
|-|-|
| rules/ | Dice, floes, waters, hunts and the game, with no vars or views |
| calf/ | Questions, habits, the tree and how it's learned, also with no vars or views. Its lemmas are in calf/proofs/ |
| session, playback, saving, best, keys, sound | The page's state, and what changes it |
| scene/ | The canvas |
| views/ | The markup and its styles |

The page uses Stet's look, dialogs, toasts, shortcuts and icons. It leaves three parts that might have fitted:

- extra/tree_view draws an outline whose rows fold. The calf's tree has to be seen whole, as a fork of yes and no with one path lit.
- extra/data_table is for rows of records. The scorecard is two strips of buttons, with nothing to sort or filter.
- widgets/tooltips needs a pointer that hovers or a keyboard. A rule's explanation opens in a dialog, so it works on a phone too.
