# A Shark's Spare Letters

A word game, drawn on a 2D canvas. A shark's teeth are letters, and you bite each passing snack by spelling a word of the right length from the front row. Every use wears a tooth until it drops, and the spare below it moves up. So you wear out awkward letters on purpose, and try not to run out of vowels. The fallen teeth become a necklace, which you can save as a picture.

Tap the teeth or type, and press Bite or Enter. The dots on a tooth are the bites that it has left. The game remembers what you've tried from each jaw, and marks the traps that you've found. There are four waters of numbered meals, each harder than the last, and a daily catch. A meal has three pearls: one for finishing, one for shedding every gold tooth, and one for taking no hints. Progress and necklaces are kept in the browser, Meals lists what you've left half eaten, and an address such as `/?meal=reef-12` opens the same meal for anyone.

    stet run --watch    # serves it at http://127.0.0.1:8080
    stet test           # needs Node 22.15 or later, and Chromium
    stet prove
    stet release        # writes the site to site/dist

## The rules that it keeps

### Proved
The proofs cover the answers that the rules give, and don't show that an answer always comes. Four things behind them are only tested:
- which words are built in, which of those are *everyday* words, the common ones that meals are planned with, and which are *coarse* words or their plurals;
- what the page does with an answer, and how it words it;
- saving in the browser, and reading it back;
- that the *search*, which looks for a way to finish a meal, never misses one.

**Biting**
- A bite is accepted just when it's a built-in word of exactly the snack's length, with a different front tooth for each letter. A refused bite changes nothing.
- Each tooth used loses exactly one point of wear, and no other tooth changes. One that's worn out is replaced by the next in its own column, and the rest keep their order.
- The necklace gains just the teeth that dropped, in the word's order. No tooth goes missing or comes from nowhere.
- A jaw is stuck just when there's a snack left and no bite would be accepted. It's tight just when some word fits, but no everyday word does.
- However you bite, undo, redo, go back or load a meal, the jaw and the necklace are what you'd get by making the words so far from the start.
- Spelling a word changes nothing but the word.
- A word's preview has the teeth that its bite would drop, the spares that would move up and the gaps that it would leave.

**Dealing**
- No meal is dealt with a coarse word in its front row, and following the hints from the start makes no necklace with one of four letters or more. The dealer and the claim share the code that looks for those words, and it's only tested, on about 750 meals and some random ones.

**Hints, going back and the trail**
- A hint gives up on the gold or on the meal only if the search finds no way with any built-in words. The same goes for the gold that's "out of reach" after "Go back".
- A hint never stops short at a coarse word or its plural. That the whole word isn't one is only tested.
- Typing the hinted word, or the rest of it, picks the hint's own teeth. A bite or a step back forgets them. Which tooth other typing takes is only tested.
- "Go back" passes over a jaw only if the search finds no way to finish from it with everyday words. That it marks the jaws that it leaves and passes over is only tested.
- Whatever was saved, a mark says "dead end" only if the search finds no way to finish, and "needs a rarer word" only if it finds one, but none with everyday words.
- A bite marks the jaw that it leads to if that's stuck, and otherwise marks nothing.
- A bite goes to the top of Tried here for the jaw that it was made from. That list has no bite twice, and none that the rules refuse. Its order below the top, and that each jaw has its own list, are only tested.
- Biting and marking never forget a tried bite or a mark, and Undo leaves them as they were.
- No hint is given without being noted, and spelling, biting, undoing and going back don't change that note. That it's noted for the meal on the screen is only tested.

**Saved and unfinished meals**
- A meal opens with its saved bites, up to the first that the rules refuse, and with all of its saved trail and marks. It counts as hinted just if it was saved that way.
- Playing a meal again starts afresh only if it's finished, and otherwise goes on with it.
- Recording one meal's progress leaves every other meal's as it was.
- When a tab's unsaved changes are added to what's stored, a meal has the bites that the tab's last bite, step back or Clear left in it, and a meal that the tab didn't touch stays as it was. What becomes of hints and trails is only tested.
- Whatever was saved, the Unfinished list has at most ten meals and none twice, and each row's count is what its meal opens with. Which meals belong in the list, and their order, are only tested.
- A cleared meal opens as it was dealt, with no trail and no marks, and a hint that was taken still counts. Every other meal keeps its progress and its place in the order. That no necklace changes is only tested.
- Clear does nothing without a yes to a question. That it clears the meal that was asked about is only tested.

**Necklaces**
- A finished meal's necklace has its fallen teeth. It has one pearl for finishing, one just if no gold tooth is left in any row, and one just if no hint was taken.
- A meal's first necklace is added to the collection. A later one replaces it just if it has every pearl that the kept one has, and either another pearl or more teeth. Pearls from different attempts aren't added together, and no other necklace changes.
- No rule takes a meal's necklace, or any of its pearls, out of the collection.
- When a tab's unsaved necklaces are added to the stored ones, each of their meals has a necklace with at least as many pearls.
- The next meal in each of the waters is the first that has no necklace.

### Checked on every call
For each of these, the game replays a list of bites by the real rules, and stops with an error if they don't do what's promised. It's proved that the check can't be skipped. That it always passes is only tested.
- Every meal can be finished with everyday words, shedding all its gold. The rows are grown alongside those bites, and about 800 meals and some random ones are tested.
- A hint's word is accepted, and starts a way to finish the meal, with all the gold unless the hint says otherwise.
- After "Go back", everyday words can finish the meal.
- Some words can finish from a jaw that "needs a rarer word".

### Only tested
- The page announces a stuck jaw with the bite that causes it, without waiting for the animation, and again after a reload. That's tried on 18 jaws from all the waters, stuck after three to nine bites, and so is where "Go back" lands.
- The search behind Hint, the marks and "Go back" misses no route, with all the words or just the everyday ones, and a hint prefers everyday words. They're compared with a plain solver at every point of 600 games of 30 real meals, up to ten snacks and six letters. The search is also compared with trying every bite on 200 small jaws.
- Tried here agrees with a plain log of every bite, through 350 bites in each of ten meals. Just the right jaws are marked, and each mark agrees with the plain solver, in 15 meals. So does a saved mark on any jaw of three Lagoon meals.
- The page announces a tight jaw, offers "Go back" when it should, marks a jaw that a hint gives up on, and shows the marks in Tried here, the preview and the message on a marked jaw.
- Meals shows the unfinished meals, and follows another tab's bites. Clearing changes no stored necklace, leaves Meals open, and reaches a second tab. At 360 by 640, all ten rows and their Clear buttons can be reached.
- A name always deals the same meal. The first 100 meals of each of the four waters, every daily catch of 2027 and the lists of everyday and coarse words are pinned. Just eleven of those meals differ from the first version's, because they were coarse. Six meals, at least one of each kind, are also checked in the browser, along with a game that was saved by the first version.
- The preview's sentence says what the bite then does, in 400 games.
- A word has its plural, unless a test lists it as having none, or it's a rarer word that ends in -S, -ED or -LY. About 250 irregular forms are known. A last consonant is doubled before -ED and -ING where it should be, and about 55 irregular verbs and nouns lack the regular ending. Other forms were only looked through.
- None of about 100 coarse words is built in, and nor are their plurals. For every built-in word, the hints give one letter at a time, except to pass over one of those.
- Each deeper water is harder for a careless player.
- The canvas shows the rows as they are. Through a whole Abyss meal, tests read from its pixels the letter, dots and gold of every tooth in all five rows, the number on every snack in the line, and which spares are lit. The snacks' pictures are only spot-checked, and the frames in the middle of an animation aren't read.
- The necklace, on the shark and on the card, shows every fallen tooth, with its letter and its gold, in the order that they fell. Tests read the cord's pixels after each bite of an Abyss meal, and cards of 1 to 35 teeth. The card's pearls are spot-checked. Its title and words, and the small cards in Necklaces, aren't read.
- Two tabs on one meal show the same bites and the same no-hints pearl, whichever takes each step, and they agree on the trail and its marks.
- Once there's room, a tab's next save stores all that the browser refused, and keeps what other tabs saved meanwhile. Three tabs are compared with a plain model through two games in which the storage fills and empties. A necklace that's missing comes back when its finished meal is opened.
- A tooth is at least 32 pixels wide in 55 windows, from 320 by 280 up. A window that's too short scrolls. At 360 by 640, 19 tried bites and ten words so far are one tap away, and the teeth don't move.
- The controls, messages, counts, links and saving.

Nothing tests how the sounds sound.

## What the brief left open
- **Stuck** means that no word fits the next snack. A jaw is **tight** if words fit, but no everyday word does. Both are announced at once, and play goes on from a tight one. Any other jaw that can't finish isn't announced.
- A snack takes an exact length, a tooth gives one letter to a word, and a word may be used again. An empty column stays a gap.
- Of two like teeth, typing takes the left one that's free. But after a hint, and until the jaw changes or the page is reloaded, a letter that goes on spelling the hint's word from its start takes the hint's tooth, if that's free. Taps and digits always pick the tooth that they name.
- Undo, "Go back" and the trail are free, but they don't take back a hint. Playing a finished meal again starts clean, with no trail and no marks.
- Necklaces offers "Go on with this meal" if its unfinished attempt has a trail, even when no bite stands.
- A meal keeps one necklace. When the ending shows one that differs from it, in its teeth, pearls or words, it says that the earlier one stays.
- Meals lists the next meal in each of the waters, and today's catch, and then the unfinished meals (below). One that isn't listed keeps its bites, and its address leads back to it.
- The gold teeth are F, J, K, Q, V, W, X and Z.
- There are about 15,000 words of three to six letters. The game keeps its own list, so it will lack some real ones.
- A word that could be taken for a slur or an obscenity is left off the list, even if it has a harmless meaning too. It's unknown like any other, and a saved meal that used one opens just before that bite. A necklace that was earned with one stays as it is, with the word on its card. Mild words, such as IDIOT and BUM, are accepted.

## Coarse words in hints and teeth
- A hint gives one letter at a time, but never stops at a coarse word or its plural. It gives the next letter in the same press, as often as it takes.
- Reading neighboring letters from left to right, a meal's front row, as dealt, has no coarse word in it. The necklace that comes of following the hints from the start has none of four letters or more.
- **Later rows, and necklaces that are made in other ways, may still spell anything.**
- A meal that would break this rule gets the dealer's next best jaw, the same for everyone. That's the one exception to a name always dealing the same meal. A necklace from the old deal stays in the collection, its saved bites stand as far as the rules accept them, and a hint still counts.

## The trail, marks and going back
- An attempt remembers every bite that was made from each jaw, even if it was taken back. Two jaws are the same if every column has the same teeth and wear. A save from before the trail has its bites as its trail.
- **Tried here** lists the bites that were made from this jaw, latest first and once each. Pressing one spells it, and **Redo** makes the first. Pressing one of the **words so far** returns to just before it.
- If two bites in Tried here spell one word, each also shows its teeth's places. A window with no room for the two lists beside the shark has them under the Trail button.
- **Go back** is offered when the jaw is stuck, tight or marked, and no letter is picked. It lands at the latest earlier point from which everyday words alone can finish, and says so if no words can shed all the gold from there.
- A jaw gets a **mark** when it's announced as stuck, when a hint says that no word can finish from it, or when "Go back" leaves it or passes over it. The mark is "dead end" if no built-in words can finish from it, and otherwise "needs a rarer word". Tried here and a word's preview show the mark of the jaw that the bite leads to.
- On a marked jaw that's neither stuck nor tight, the page says "This jaw is a dead end." or "This jaw needs a rarer word." in place of the count of words or a lesson.
- A mark never lies. Only which jaws are marked is saved, and what a mark says is worked out again when it's shown. So it follows a change in the word lists, and a saved mark on a jaw that everyday words can finish isn't shown.

## Unfinished meals
- A meal is **unfinished** if a bite was made in its current attempt, even one that was taken back, and a snack is left. Meals lists the ten that were played most recently, latest first. Older ones keep their progress, and move up when there's room.
- Choosing a meal counts as playing it, and so does a bite, a step back or a hint. Just opening its address doesn't, and nor does clearing it.
- No meal is listed twice, and a row's count is what its meal opens with.
- A meal that was finished with a word that has since been dropped is unfinished again. It's listed at once if its necklace has such a word, and otherwise once it's played, since opening every finished meal would make Meals slow. One that's now dealt differently is also listed only once it's played.
- **Clear** asks first, and then forgets the meal's bites, trail and marks. Meals stays open, with the same meal behind it. Clearing changes no other meal, and no necklace.
- Clearing doesn't take back a hint, and its question says so if one was taken. Only playing a finished meal again does that.

## When the browser refuses a save
- The page says so, and play goes on. The tab keeps its bites, hints, Clears and necklaces, and tries them all again with each save, even that of the sound button. They're lost if it's closed or reloaded first.
- Meanwhile it follows other tabs, except in a meal where it has a bite, a step back or a Clear to save.
- If two tabs played one meal, the later save's bites, trail and marks stand, and a hint that either took counts. A tab that only chose the meal, or took a hint, leaves the other's bites alone.

## Known limits
- It's written in Stet, whose pages are experimental, and it has only been tried in Chromium.
- If two tabs save within a few milliseconds of each other, one save can be lost. A browser that's killed can lose its last minute.
- A graphics reset leaves an open card blank until it's opened again.
- On a phone, the ending can open under a finger that's going for "See your necklace".
- A damaged link or save gets no warning.
- Necklaces takes about five seconds to open with 1,500 finished meals.
- With forced colors, the goals lose their pearls.

## The code

| In site/src | What it has |
|-|-|
| rules/ | The rules and their claims, with no vars or views. Start at game.stet. draft.stet grows the rows, trail.stet has the trail and the marks, unfinished.stet lists the half-eaten meals, changes.stet adds a tab's unsaved play to what's stored, and model.tests is the plain solver |
| rules/words/ | The word lists. A meal is dealt from its name, so changing everyday.txt or the dealer can change every meal, and the pinned meals in the tests then fail. A word that's added to coarse.txt changes the meals that spell it. Add new words to other.txt, which dealing doesn't use. Saved bites are kept only as far as they still fit |
| art/ | Everything that's drawn on a canvas |
| session.stet, saved.stet, effects.stet | The meal being played, what's stored, and the running animations |
| reading.tests | Reads letters and numbers from the canvas, for planning.tests and necklace.tests. It needs DejaVu Sans as the system's font, and misreads Liberation Sans |
| The rest | The views, their wording and the sounds |

It uses Stet's look, dialogs and icons. It leaves out widgets/shortcuts, since the keys here spell words and aren't a list of commands, and widgets/toasts, since a stuck jaw's notice has to stay until it's dealt with. It leaves out extra/undo too, whose history is one line of steps, where the trail branches.
