# A Shark's Spare Letters

A word game, drawn on a 2D canvas. A shark's teeth are letters, and you bite each passing snack by spelling a word of the right length from the front row. Every use wears a tooth until it drops, and the spare below it moves up. So you wear out awkward letters on purpose, and try not to run out of vowels. The fallen teeth become a necklace, which you can save as a picture.

Tap the teeth or type, and press Bite or Enter. The dots on a tooth are the bites that it has left. There are four waters of numbered meals, each harder than the last, and a daily catch. A meal has three pearls: one for finishing, one for shedding every gold tooth, and one for taking no hints. Progress and necklaces are kept in the browser, and an address such as `/?meal=reef-12` opens the same meal for anyone.

    stet run --watch    # serves it at http://127.0.0.1:8080
    stet test           # needs Node 22.15 or later, and Chromium
    stet prove
    stet release        # writes the site to site/dist

It's written in Stet, whose pages are experimental. It has only been tried in Chromium.

## The rules that it keeps

### Proved
- A bite is accepted just when it's a built-in word of exactly the snack's length, with a different front tooth for each letter. A refused bite changes nothing.
- Each tooth used loses exactly one point of wear, and no other tooth changes. One that's worn out is replaced by the next in its own column, and the rest keep their order.
- The necklace gains just the teeth that dropped, in the word's order. A bite never changes how many teeth there are in the jaw and on the necklace together.
- A jaw counts as stuck just when there's a snack left and no bite would be accepted.
- After any mix of bites, undoing and loading a saved meal, the jaw is what the remaining bites make of the one that was dealt.
- Adding a necklace to the collection never removes another, or lowers a meal's pearls.

Which words are built in is only tested. The proofs are about calls that return.

### Checked on every call
- The rows are grown alongside a sequence of bites. Before a meal is served, those bites are replayed by the real rules, and have to finish it and shed all its gold. It's proved that no meal can skip this check. That the dealer always passes it is only tested, on 200 meals and on random numbers.
- A route that's found for a hint is replayed in the same way.

### Only tested
- The page announces a stuck jaw with the bite that causes it, without waiting for the animation.
- The search behind Hint and "Go back" misses no route. It's compared with trying every bite, on 200 small jaws.
- The dealt bites are everyday words, and each deeper water is harder for a careless player.
- The canvas shows the rows as they are. Tests read back the dots of the first two rows, and spot-check letters, snacks and necklaces by their pixels. The numbers on the snacks were only looked at.
- The controls, messages, counts, pearls, links and saving.

Nothing tests how the sounds sound.

## What the brief left open
- **Stuck** means that no word fits the next snack. A jaw that has words but can no longer finish plays on, since seeing that coming is the game. A hint will say so, and either way the page offers to go back to the last point from which the meal can be finished.
- A snack takes an exact length, a tooth gives one letter to a word, and a word may be used again. An empty column stays a gap.
- Undo is free, but it doesn't take back a hint.
- The gold teeth are F, J, K, Q, V, W, X and Z.
- There are about 15,000 words of three to six letters. The list was made for this game, so it will lack some real ones.

## The code

| In site/src | What it has |
|-|-|
| rules/ | The rules and their claims, with no vars or views. Start at game.stet. draft.stet grows the rows |
| rules/words/ | The word lists. A meal is dealt from its name, so changing them or the dealer can change every meal, and saved bites are then kept only as far as they still fit |
| art/ | Everything that's drawn on a canvas |
| session.stet, saved.stet, effects.stet | The meal being played, what's stored, and the running animations |
| The rest | The views, their wording and the sounds |

It uses Stet's look, dialogs and icons. It leaves out widgets/shortcuts, since the keys here spell words and aren't a list of commands, and widgets/toasts, since a stuck jaw's notice has to stay until it's dealt with.
