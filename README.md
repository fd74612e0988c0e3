# Teach the Calf to Roll

This is a keep-and-reroll dice game for the browser. You hunt ten ice floes while a young orca watches, and it turns your choices into a small tree of questions. Then it hunts ten more without you. Your score is the fish from both halves, so a clear lesson can be worth more than a clever exception.

To start it, run this command, which needs Stet and Node 22.15 or later. Then open http://127.0.0.1:8080.

    stet run --watch

[The promises in SPEC.md](#the-promises-in-specmd) are proved, and [the map of the code](#the-code) is at the end.

## Your first hunt

1. Open http://127.0.0.1:8080/?sea=3 in a browser that has no saved game. The dice show 6 2 6 5 4 5.
2. Click a 6 to keep both 6s, and press **Roll the other 4**. You get 6 1 6 1 6 5, and the calf says "Oh! So that's how it's done. Here I'd keep three 6s."
3. The next roll is risky, so press **Send three 6s for 6 fish**. A wave of 18 washes off 6 of 11 fish.
4. Look at the calf's tree. It asks "Is the next roll safe?", with "Keep the biggest set" for yes and "Send the wave" for no.
5. Press **Next floe**, keep the 6s and roll. You get 2 5 2 6 5 6, and the calf says "Just what I'd have done. Here I'd send the wave."

Before each choice, the calf shows what it would do. Open a rule to see the choices that taught it, or a hunt on the scorecard to look back at its decisions.

The keys are 1 to 6 to pick, R to roll, S to send, N for next, and P to start or pause the calf.

## The rules

### A hunt

- **Matching dice add up to a wave.** A set is every die that shows its number. Three 5s make a wave of 15, which gets the fish on every ledge up to 15. Four alike tip thin ice and five tip thick ice, which gets every fish.
- **Keep one number and roll the other dice,** up to three times. You can switch numbers between rolls.
- **The first roll or two are safe, and the rest are risky.** If a risky roll adds no match, the wave collapses and you lose the floe.
- **Sending takes your best wave,** whatever is picked. That's the set that catches most, and the tallest of those that tie. After the last roll, or with six alike, the wave goes by itself.

For about 0.4 seconds after a move, Roll, Send and Next floe ignore the keys and the pointer, so that a double click can't take a risky roll.

### Seas and waters

A sea is a number from 1 to 99,999. It gives the same ledges, fish, safe rolls and throws in each of the four waters.

- **The Open Sea** has just the rules above. A first visit starts there.
- **The Glacier** has ice that never tips, even with six alike, so only height counts.
- **The Reef** has thin or thick ice, but a wave taller than 16 breaks, and catches and tips nothing. Rolling a set past 16 isn't a collapse, so the hunt goes on. The page warns you when the kept set is too tall, or one more match would make it so.
- **The Crossing** has Glacier floes in hunts 1, 3, 5, 7 and 9 of each half, and Reef floes in the rest.

New game and Teach a new calf start a random sea in the water that you choose.

A link such as `/?sea=3` gives a friend the same floes and dice, and `&water=glacier`, `reef` or `crossing` gives the water. No water, or an unknown one, means the Open Sea. Without a valid sea, the water is ignored.

### How the calf learns

Each time you roll or send, what you saw and what you chose make a lesson. How it turned out doesn't count, and nor does a wave that went by itself. With no lessons, the calf has no tree.

The calf has eleven questions, which go by the floe's real rules. Glacier ice isn't thin, and a wave that would break has no fish in reach. A floe is one match from tipping only if it isn't tipped yet, and one more die in some set would really tip it.

Each branch ends in a rule, which has one of nine habits. A habit sends the wave, or keeps the biggest set, the tallest, or the nearest to its number, and a tie goes to the higher number. "Keep 2s, or the nearest", and the same for 3s, 4s or 5s, is *allowed* only where you kept that very number in a lesson that reaches that rule. The other five habits name no number, and are allowed anywhere.

The calf searches the trees whose rules are all allowed, with up to four questions and up to three on a branch. It takes the one that repeats most of your choices. A tie goes to the smaller tree, and then to a fixed order: the top question that comes first on the page of help, then the smaller yes side, and so on down each side. A rule takes the first allowed habit that fits best, in the order of calf/habit.stet.

At the end, the calf is ranked by its average catch in ten hunts, over 1,000 practice floes. Those are the same for every calf in that water, and in the Crossing they alternate, Glacier first. The rank isn't part of the score. Each rank starts at this average:

| | Bubble blower | Splasher | Wave maker | Floe tipper | Pod leader |
|-|-|-|-|-|-|
| The Open Sea | 0 | 30 | 44 | 51 | 56 |
| The Glacier | 0 | 25 | 36 | 42 | 46 |
| The Reef | 0 | 21 | 31 | 35 | 39 |
| The Crossing | 0 | 22 | 33 | 38 | 42 |

### Teaching again

The look back at each of your hunts has a button, "Teach again from here". It starts a new try in the same sea and water, at that hunt's first roll, with nothing picked. Your earlier hunts keep their catches and lessons. That hunt and all the later ones, the calf's too, are cleared, and the tree is the one that the remaining lessons give.

A new try is a game like any other. It's saved in place of the old one, and its score can become your best, though a best that you've already earned stays.

Whenever a button opens a new try or any other game, the page scrolls to the floe, the dice and their buttons.

### Saving, and giving up a game

The browser keeps a best score for each water, and one game. The same sea in another water is another game. A game is *under way* from its first lesson until it's over, and the page asks before you give one up:

- **New game** and **Go back to it** ask if the game on your table is under way, whether it's saved or not.
- **Teach again from here** asks if that game is under way, and the try would lose a choice of yours or go back to an earlier hunt.
- **A move of yours** asks if it would replace a saved game that's under way. Until you say yes, the game on your table isn't saved, and the page offers the way back to the other.

Backing out of a question, or of the choice of waters, changes nothing and doesn't scroll. But a calf that was hunting stays paused, and a look back stays closed.

A save or a best score from before there were waters belongs to the Open Sea. A saved game's tree is learned again when it opens, so a game from an earlier version may get another tree and score. It keeps your own hunts and lessons, and opens in the same hunt, with the calf's earlier hunts as today's tree plays them. A finished game stays finished. Opening it doesn't raise your best score, unless its water has none at all.

### Two tabs

Two tabs in the same sea and water play one game. But a try that has never been saved stays in its own tab, if following the other would lose any of it.

A yes is about the game with the choices that it had when you were asked, however far a calf in another tab gets meanwhile. If another tab makes or clears a choice in the game on your table, the yes lapses, and the page says why nothing happened. If it does that to the saved game that you agreed to replace, that game stays saved.

A calf's steps save only the game that's already saved. So if you give up a game while its calf is hunting in another tab, that calf can go on, but its tab says that the game isn't saved. It never saves over the new game, even before that has a lesson or once it's over.

## Known limits

- Stet's web pages are experimental, and this one has been tried only in Chromium.
- The letter keys need a Latin layout.
- The browser has no lock on its storage. If two tabs save within a few milliseconds of each other, one of the saves can be lost.

## What's proved

These hold for every game, unless the code crashes or hangs. They're proved of rules/, calf/ and saving.stet, apart from the last, which is claimed of the page in app.stet. [The next section](#whats-only-tested) says where they stop.

### The promises in SPEC.md

- **The calf's rules come only from choices that you made.** The lessons are just the choices that were played in your hunts, in order. Every rule is allowed, and repeats at least one lesson on its own branch. No other allowed habit would repeat more.
- **The same lessons always give the same tree.** Nothing else in a game affects it.
- **Each decision comes with the branch that it followed.** That branch is in the tree, follows the calf's answers for those dice, and ends at the rule that made the choice. The calf always plays that choice, and a look back finds the same one.
- **Nobody keeps a die that wasn't rolled,** whatever the tree. Each die shows what it landed on in one of that hunt's throws so far. A reroll leaves the kept dice as they were, and the others land as the next throw says.
- **The tree is small.** It keeps to its limits, and no allowed tree within them repeats more of your choices, or as many with fewer questions.
- **The calf hunts alone.** Each half has ten hunts, which are the sea's own whatever you chose before. You can make any legal choice in the first half, and none in the second, when the lessons no longer change.
- **The score counts each hunt of both halves once.** A hunt can't be skipped, and one that's over stays as it ended for the rest of that try.

### The other proved rules

- **A wave collapses, goes by itself and gets its fish as the rules say,** in every water. No other set on the table would have caught more.
- **Each habit keeps the set that the rules say,** even in a tie.
- **The calf always reaches a decision,** unless the browser runs out of memory for following a branch.
- **A game stays in its water,** in every hunt and when it's saved and opened. A link to another water opens a game with none of the saved steps.
- **A new try starts where the rules say, with your earlier hunts exactly as you played them.** Its calf remembers nothing from a hunt that was cleared.
- **Saving never loses a choice from a game that's under way,** or takes it back to an earlier hunt or an earlier step of an unfinished one, unless you give up that very game, with no choice more or less. Any other save goes ahead if the browser has room, apart from a calf's in the next rule.
- **A calf's steps never bring back a game, or stop you from saving over the one that you gave up.** The saved game keeps its sea, water and choices, and one that's still being taught isn't touched.
- **Giving up a game that's under way takes a yes in a dialog,** whether it's the saved one or the one on the table. Following another tab loses none of a try that's marked as never saved.

## What's only tested

The proofs rely on these, or stop short of them:

- **The page shows what the rules work out,** including the whole of each decision's branch. Each button takes the right step, and a link is read rightly.
- **A saved game comes back the same,** when a reload or a second tab plays its steps again. Two games that the first version saved are pinned, and so are the total scores of a hundred others, all in the Open Sea. If those change, so do people's saved games.
- **The page follows the rules for saving.** Every save goes through them, and only session's `open` swaps games. A try is marked until it's saved, each dialog is about the game that's given up, and a yes is carried out unless the page says why it lapsed.
- **Each question and rule means what its words say,** so the calf's answers are right, and a habit that names no number has none in its words.
- **A tie between trees goes to the fixed order,** whatever the order of the lessons.
- **A sea's throws are fair, and it's the same sea in every water.** Every sea gives the calf at least one lesson.
- **A new try is the very game that you had at that hunt's first roll,** saved steps and all, so it ends as a fresh game with the same choices does.

The tests also cover the rest:

- They play the first hunt above, and check the controls and keys, the text and figures, the odds, the final report, the best scores, old saves and two tabs.
- On the canvas, they check the words, the wave, the reef, the glacier's wall, and which fish are gold or gone.
- From 300 wide upwards, at the usual font size, the ledges' heights, the ice's label, the dice and the buttons are whole, and nothing scrolls sideways. Where they can't all fit, the page scrolls down.
- At 1366 by 768, the buttons stay put and the scorecard shows whole. No orca crosses the picture's bottom edge as a wave goes, or on the final screen.
- The lit branch is painted brighter than the rest, and the page keeps its own colors in high contrast, on white and on black. These two need `--scripts`.

## What's only checked by eye

The rest of the canvas and the styles were only looked at, as was whether the tree's dots and the marked rank are plain to see. The tests run the sound code, but nobody has listened to it.

## The code

    stet test --scripts  # The page tests need Chromium, and the scripts need Python 3.10 too.
    stet prove
    stet release         # This writes site/dist, which has to be served at the top of a site.

The program is in site/src.

| Where | What's there |
|-|-|
| rules/ | Dice, floes, waters, hunts and the game, with no vars or views |
| calf/ | Questions, habits, the tree and how it's learned, also with no vars or views. Its lemmas are in calf/proofs/ |
| saving.stet | What's saved, how two games are compared, and when a save is refused |
| link.stet | Reading and writing a link |
| session.stet | The game on the table. Its part, save_slot.stet, saves it and follows other tabs |
| controls.stet | What the buttons and keys do, and when they ask first |
| prompts.stet | The words of those questions |
| shown.stet | What the page shows of the game |
| playback.stet, keys.stet, best.stet, sound.stet | The calf's pace, the keyboard, the best scores and the sounds |
| app.stet | The page, and the claims about what it may give up |
| scene/ | The canvas |
| views/ | The markup and its styles |

A test goes beside the file that it's about, so those of a yes are in prompts.tests. Three subjects cross many files, and are in teaching_again.tests, two_tabs.tests and windows.tests. The tests share their sample games in rules/samples.tests, and their steps on the page in driving.tests.

A page test can't see a style or force colors. For that, write a script in test/ that drives the built page through test/chromium.py, as the two there do.

The spec functions, the `spec` lines of `Saved.record`, and the models in calf/learning.tests and views/words.tests repeat the code on purpose. Don't merge them with it, or one slip would change both.

The page uses Stet's look, dialogs, toasts, shortcuts and icons. It leaves three parts that might have fitted:

- extra/tree_view draws an outline whose rows fold. The calf's tree has to be seen whole, as a fork of yes and no with one path lit.
- extra/data_table is for rows of records. The scorecard is two strips of buttons, with nothing to sort or filter.
- widgets/tooltips needs a pointer that hovers or a keyboard. A rule's explanation opens in a dialog, so it works on a phone too.
