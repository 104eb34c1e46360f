# A Shark's Spare Letters

This is a word game for anyone who likes to plan ahead, children included. A shark's teeth are letters, and you bite each passing snack by spelling a word from the front row. Every use wears a tooth until it drops, and the spare below it moves up. So you wear out awkward letters on purpose, and try not to run out of vowels. The fallen teeth become a necklace, which you can save as a picture.

The game is a web page with no server. It's written in Stet, and drawn on a 2D canvas.

## Running it

    stet run --watch    # serves it at http://127.0.0.1:8080
    stet test           # needs Node 22.15 or later, and Chromium
    stet prove
    stet release        # writes the site to site/dist

The page opens on a meal called Lagoon 1. Tap the teeth or type each word below, and press Bite or Enter. The dots on a tooth show its *wear*, which is how many bites it has left.

| Snack | Front teeth | Word | Teeth that drop |
|-|-|-|-|
| eel | D A L W R E | LED | none |
| cod | D A L W R E | DEW | W |
| boot | D A L E R E | DEER | D E E R |
| tuna | R A L Y D | LADY | L D Y |

That earns the necklace W D E E R L D Y, with all three pearls, and the page offers Lagoon 2.

## The rules

Each rule is given once, under how sure we are of it.
- A rule that's **proved** holds for every answer that the code in rules/ gives, though that doesn't show that an answer always comes.
- For a rule that's **checked as it runs**, the game replays some bites by the real rules, and stops with an error if they don't do what's promised. It's proved that the check can't be skipped, and only tested that it always passes.
- The rest are **only tested**. So are four things that the proofs rest on: the word lists, what the page does with an answer, the browser's storage, and that the *search* for a way to finish a meal never misses one.

### Biting
**Proved**
- A bite is accepted just when it's a built-in word of exactly the snack's length, with a different front tooth for each letter. So a word may be used again.
- Each tooth used loses exactly one point of wear, and no other tooth changes. One that's worn out is replaced by the next in its own column, and an empty column stays a gap.
- The necklace gains just the teeth that dropped, in the word's order. No tooth goes missing or comes from nowhere.
- A refused bite changes nothing, and spelling changes nothing but the word.
- A word's preview has the teeth that it would drop, the spares that would move up and the gaps that it would leave.
- However you bite, step back or load a meal, the jaw and the necklace are what the words so far make from the start.

**Only tested**
- Taps and digits always pick the tooth that they name. Of two like teeth, typing takes the left one that's free, except after a hint.

### Words
**Only tested**
- The game has its own list of about 15,000 words of three to six letters. The common ones are its *everyday* words.
- A word has its plural, unless a test lists it as having none, or it's a rarer word that ends in -S, -ED or -LY. About 250 irregular forms are known, about 55 irregular words lack the regular ending, and a last consonant is doubled before -ED and -ING where it should be. Other forms were only looked through.
- About 100 *coarse* words could be taken for a slur or an obscenity. They and their plurals are unknown like any other non-word, even if they have a harmless meaning too. Mild words, such as IDIOT and BUM, are accepted.

### Meals
**Proved**
- Reading neighboring letters from left to right, no meal is dealt with a coarse word in its front row, and following the hints from the start makes no necklace with one of four letters or more. The dealer and the claim share the code that looks for those words, which is only tested.
- The next meal in each of the waters is the first that has no necklace.

**Checked as it runs**
- Every meal can be finished with everyday words, shedding all its gold. Its rows are grown alongside those bites.

**Only tested**
- There are four *waters* of numbered meals, each harder than the last for a careless player, and a daily catch. The Meals dialog lists the next meal in each of the waters, and today's catch.
- A name always deals the same meal, so an address such as `/?meal=reef-12` opens it for anyone. If the dealer's best jaw would be coarse, everyone gets its next best.

### Stuck jaws and going back
**Proved**
- A jaw is *stuck* just when a snack is left and no bite would be accepted. It's *tight* just when some word fits, but no everyday word does.
- "Go back" passes over a jaw only if the search finds no way to finish from it with everyday words. It finds gold "out of reach" only if the search finds no way to shed it all with any words.

**Checked as it runs**
- After "Go back", everyday words can finish the meal.

**Only tested**
- A stuck or tight jaw is announced with the bite that causes it, without waiting for the animation, and again after a reload. Play goes on from a tight one. Any other jaw that can't finish isn't announced until it's marked.
- "Go back" is offered when the jaw is stuck, tight or marked, and no letter is picked. It says so if gold is out of reach where it lands.

### The trail and its marks
An attempt's *trail* has every bite that was made from each jaw, even those that were taken back. Two jaws are the same if every column has the same teeth and wear.

**Proved**
- A bite goes to the top of Tried here for the jaw that it was made from. That list has no bite twice, and none that the rules refuse.
- Biting and marking never forget a tried bite or a mark, and Undo leaves them as they were.
- A bite marks the jaw that it leads to if that's stuck, and otherwise marks nothing.
- Whatever was saved, a mark says "dead end" only if the search finds no way to finish, and "needs a rarer word" only if it finds one, but none with everyday words.

**Checked as it runs**
- Some words can finish from a jaw that "needs a rarer word".

**Only tested**
- Each jaw has its own Tried here, with the latest bite first. Pressing a bite spells it, and Redo makes the first. Two bites that spell one word also show their teeth's places.
- Pressing one of the words so far returns to just before it.
- A jaw is also marked when a hint says that no word can finish from it, or when "Go back" leaves it or passes over it.
- What a mark says is worked out again when it's shown, so it follows a change in the word lists. None is shown on a jaw that everyday words can finish.
- Tried here and a word's preview show the mark of the jaw that the bite leads to. A marked jaw that's neither stuck nor tight says "This jaw is a dead end." or "This jaw needs a rarer word." in place of the count of words or a newcomer's lesson.

### Hints
**Proved**
- No hint is given without giving up the no-hints pearl. Spelling, biting, Undo and "Go back" are free, and neither they nor Clear take a hint back. That the pearl is the one for the meal on the screen is only tested.
- A hint gives up on the gold or on the meal only if the search finds no way with any built-in words.
- A hint never stops short at a coarse word or its plural.
- Typing the hinted word, or the rest of it, picks the hint's own teeth. A bite or a step back forgets them.

**Checked as it runs**
- A hint's word is accepted, and starts a way to finish the meal, with all the gold unless the hint says otherwise.

**Only tested**
- A hint prefers everyday words. Each press gives one more letter, or as many as it takes to get past a coarse word.
- Until the jaw changes or the page is reloaded, any typed letter that goes on spelling the hinted word from its start takes the hint's tooth, if that's free.

### Necklaces and pearls
**Proved**
- A finished meal's necklace has its fallen teeth. It has one pearl for finishing, one just if no gold tooth is left in any row, and one just if no hint was taken. The gold teeth are F, J, K, Q, V, W, X and Z.
- The collection keeps one necklace for each meal. A later one replaces it just if it has every pearl that the kept one has, and either another pearl or more teeth. Pearls from different attempts aren't added together, and no other necklace changes.
- No rule takes a meal's necklace, or any of its pearls, out of the collection.
- Playing a finished meal again starts clean, with no trail, marks or hint. Playing an unfinished one again goes on with it.

**Only tested**
- When the ending shows a necklace that differs from the kept one, in its teeth, pearls or words, it says that the earlier one stays.
- Necklaces offers "Go on with this meal" if its unfinished attempt has a trail, even when no bite stands.

### Unfinished meals
**Proved**
- Whatever was saved, the Unfinished list in Meals has at most ten meals and none twice, and each row's count is what its meal opens with.
- Clear does nothing without a yes to a question. A cleared meal opens as it was dealt, with no trail and no marks. Every other meal keeps its progress and its place in the order.

**Only tested**
- A meal is unfinished if a snack is left and a bite was made in its current attempt, even one that was taken back. The list has those that were played most recently, latest first. Older ones keep their progress, open from their address, and move up when there's room.
- Choosing a meal counts as playing it, and so does a bite, a step back or a hint. Opening its address or clearing it doesn't.
- Clear is for the meal that it asked about, and changes no necklace. Its question says so if a hint will still count. Meals stays open, with the same meal behind it.
- A finished meal can become unfinished again if one of its words has been dropped, or it's now dealt differently. It's listed at once if its necklace has a dropped word, and otherwise once it's played, since opening every finished meal would make Meals slow.

### Saving
Progress and necklaces are kept in the browser.

**Proved**
- A meal opens with its saved bites, up to the first that the rules refuse, and with all of its saved trail and marks. It counts as hinted just if it was saved that way.
- Recording one meal's progress leaves every other meal's as it was.
- When a tab's unsaved play is added to what's stored, a meal has the bites that the tab's last bite, step back or Clear left in it, and a meal that the tab didn't touch stays as it was. Each of its necklaces' meals then has a necklace with at least as many pearls.

**Only tested**
- A save from before the trail has its bites as its trail. A necklace stays as it is, words and all, even if one has been dropped or its meal is dealt differently. A missing necklace comes back when its finished meal is opened.
- Two tabs on one meal show the same bites, trail, marks and no-hints pearl, and Meals follows another tab too. If both played the meal, the later save's trail and marks go with its bites, and a hint that either took counts. A tab that only chose the meal, or took a hint, leaves the other's bites alone.
- If the browser refuses a save, the page says so, and play goes on. The tab keeps its bites, hints, Clears and necklaces, and tries them all again with each save, even the sound button's. They're lost if it's closed or reloaded first. Meanwhile it follows other tabs, except in a meal where it has a bite, a step back or a Clear to save.

### The page
**Only tested**
- The canvas shows the letter, dots and gold of every tooth, the number on every snack in the line, and which spares a word would bring up. The shark's cord and the card show every fallen tooth in order.
- A tooth is at least 32 pixels wide in windows from 320 by 280 up, and a window that's too short scrolls.
- A window with no room for the words so far and Tried here has them under the Trail button, and the teeth don't move as they grow. At 360 by 640, every row of those lists and of Unfinished can be reached.

The snacks' pictures and the card's pearls are only spot-checked. Nothing tests the frames in the middle of an animation, the card's title and words, the small cards' pictures in Necklaces, or how the sounds sound.

## Known limits
- Stet's pages are experimental, and the game has only been tried in Chromium.
- The word list lacks some real words.
- Later rows of teeth, and necklaces that stray from the hints, may spell a coarse word.
- If two tabs save within a few milliseconds of each other, one save can be lost. A browser that's killed can lose its last minute.
- A graphics reset leaves an open card blank until it's opened again.
- On a phone, the ending can open under a finger that's going for "See your necklace".
- A damaged link or save gets no warning.
- Necklaces takes about five seconds to open with 1,500 finished meals.
- With forced colors, the goals lose their pearls.

## The code

| In site/src | What it has |
|-|-|
| rules/ | It has the rules and their claims, with no vars or views. Start at game.stet, and then read play.stet. draft.stet grows the rows, and route.stet is the search. |
| rules/words/ | It has the word lists. Add new words to other.txt, which dealing doesn't use. Changing everyday.txt or the dealer can change every meal, and adding to coarse.txt changes the meals that spell the new word. |
| art/ | It has everything that's drawn on a canvas. |
| session.stet, saved.stet, effects.stet | They hold the meal being played, what's stored, and the running animations. |
| The other .stet files | They have the views, their wording and the sounds. Start at app.stet. |

The page uses Stet's look, dialogs and icons. It leaves out widgets/shortcuts, since the keys here spell words and aren't a list of commands, and widgets/toasts, since a stuck jaw's notice has to stay until it's dealt with. It leaves out extra/undo too, whose history is one line of steps, where the trail branches.

### Where each subject is tested
Each name here is a .tests file.

| Subject | The rules, in site/src/rules | The page, in site/src |
|-|-|-|
| Biting | teeth, game, play | biting, wording |
| Words | words, forms, anagrams | vocabulary |
| Meals | meal | dealing, choosing |
| Stuck jaws and going back | standing, route, advice | stuck |
| The trail and its marks | trail | trail, marks |
| Hints | advice, play | hints |
| Necklaces and pearls | souvenir | ending, collection |
| Unfinished meals | unfinished | unfinished, clearing |
| Saving | attempts, changes | saving, tabs, full_storage |
| The page | | panels, windows, stage, necklace |
| The first meal above, and random clicks | | app |

The search, the hints and the marks are compared with the plain solver in rules/model.tests, and the trail and the storage with plain models of their own. The first 100 meals of each of the waters, every daily catch of 2027 and the lists that they're dealt from are pinned, so a change to any of them fails a test.

The tests' helpers are in rules/helpers.tests, browsing.tests and reading.tests. The last reads letters and numbers from a canvas's pixels. It needs DejaVu Sans as the system's font, and misreads Liberation Sans.
