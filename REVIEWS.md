# Reviews

Bugs 1 to 4 below have been fixed, and bug 5 is open. README.md says what holds today.

## 2027-01-09, of a850da4

Three bugs: one loses saved work, and two are in the word list. I found none in the rules of wear, the stuck jaw, the trail, the Unfinished list or clearing. Everything below was seen in the built page, in Chromium. Words are typed, and each case starts with nothing saved.

### Bugs, worst first

**1. After one refused save, a tab can lose all that's played in it later, even once there's room.**

Input:
1. In tab A, open Lagoon 1 and bite LED, DEW, DEER. Fill the site's storage, and bite LADY. The page says "Your changes couldn't be saved on this device."
2. Free the storage, close the ending and dismiss the notice.
3. In tab B, finish Lagoon 3 with YAK, KEY, TASK, EAST.
4. In tab A, press "See your necklace" and "Play Lagoon 2", and finish it. I followed the hints: NOW, TON, WORN, IRON. Reload.

Right answer: three necklaces, and both of A's meals finished. There was room from step 2 on, README.md says that a refused necklace "is tried again with the next save", and the owner's rule is that a pearl in the collection is never lost. If a tab can't save, it should at least say so again.

What it did: tab A gave no new notice, and its Necklaces showed Lagoon 1 and Lagoon 2. After the reload, only Lagoon 3's necklace was left. Lagoon 2 had no bites, and Lagoon 1 had three. Without step 3, Lagoon 1's necklace is saved.

One bite in the other tab is enough to lose bites. With storage full, bite LED in Lagoon 1. Free it, dismiss the notice, bite HEM in Reef 1 in another tab, and close that tab. Then bite DEW and DEER, and reload: Lagoon 1 has no bites. A Clear in such a tab is lost too, and the tab stops following another that shows the same meal.

**2. Misspellings count as words, so a hint teaches one, and a jaw that spells no real word isn't announced as stuck.**

Input: in Abyss 34, bite FAST, FEAST, NEW, SWEAT, NEWT, ALERT, TALK, RIM, REALM. Then press Hint six times.

Right answer: "Stuck jaw!", since the front teeth are N D E D O I F and the only "word" that the game finds in them is FINDED. The owner has said that children will play.

What it did: it said "No everyday word fits, but 1 other does", and then "Try FINDED." That finished the meal. Abyss 10 says "Try OMITED." after FORM, GRADE, FAT, WAFER, STEW, GROWN, SNOW, SIN, MINOR. The list also has ABETED, ABUTED, AVERED and EMITED, and the doubtful BACHES, HEROS, INCASE and SELFS.

**3. A hint offers a word that's mostly known as a racial slur.**

Input: in Abyss 129, bite RISK, RISKY, AIR, NAIVE, BIKE, ALIKE, BEAN, AXE, TEASE. Then press Hint six times, and bite.

Right answer: SLITTY is unknown, so the jaw is stuck. README.md says that a word that could be taken for a slur is left off, "even if it has a harmless meaning too".

What it did: it said "Try SLITTY.", and printed the word on a line of its own on the card. LASCAR, PYGMY, SNATCH and BOOBY are in the list too, and are the owner's to judge.

### For the owner to decide

All but the last are gaps that README.md names.
- **A missing word can make a jaw stuck.** Reef 44 says "Stuck jaw!" after NOW, WARN, WORK, CAR, SICK, though the teeth spell SLAYS, and SLAY is a word. Abyss 98 does the same with HANGED, after FELL, LEGAL, PEG, WHEAT, WALK, WHEAT, TAKE, JAR, ENTER. DAUNTS, DROVES, RAVEL, ROSIN and URINE are missing too.
- **Two tabs that save in the same millisecond lose a bite,** even in different meals. That happened in ten tries of ten with a timer. One person could hardly do it by hand.
- **Clear doesn't give a wholly fresh start after a hint.** The no-hints pearl stays missed until the meal is finished and played again. The question warns of it.
- **A meal that was finished with a dropped word can be missing from Unfinished.** With such a save, and a clean necklace from an earlier attempt, Lagoon 1 opened with two of four snacks eaten and had no row.
- **A damaged link or save gets no warning.** `?meal=Reef-12` and `?meal=reef-12.` open the last meal played, under that address. A save that's cut short opens as a new game, though its text is kept under another key.

### What I tried

- About 1,550 random steps in two tabs, in all five waters, compared at each step with a model written apart from the game. They were bites, Undo, Redo, hints, Go back, reloads, links, Clear and playing again, and finished 80 meals. The jaw, trail, marks, Unfinished rows and stored necklaces always agreed.
- The same model finished the first 200 meals of each kind with everyday words and all the gold. I also read through both word lists.
- Double clicks and double taps on Bite, Go back and both Clear buttons, a held Enter, keys typed behind a dialog, the browser's Back button, a frozen tab, and another tab's bite during the question. None did harm.
- Full storage in one tab, odd addresses, and the list and its question at 360 by 640 and 568 by 320.
- With 1,500 finished meals, a bite and Meals each took about 0.1 s, and Necklaces took 5 s to open.

I didn't try a killed browser, any other browser, the sounds or a screen reader.

## 2027-01-09, second review, of e247fec

Two more bugs, numbered on from the three above, which are still open. Neither loses saved work. Everything below was seen in the released page, in Chromium. Words are typed, and each case starts with nothing saved.

### Bugs, worst first

**4. A hint spells out a slur on its way to a harmless word.**

Input: in Wreck 67, bite FLEE, FED, BLOCK, FLOP, BIKE, which are the hints' own words. Then press Hint four times.

Right answer: no hint shows a slur. The owner's rule is that one is "never hinted", since children will play, and this one is on the game's own list of coarse words.

What it did: it said "Try a word that starts with SPIC.", put those letters in the shark's mouth, and labelled the main button "Bite SPIC". The fifth press gives SPICE. Wreck 34 says "Try a word that starts with NIG." on the third press, after TOWN, URN, QUILT, TILE, LONE, WHOLE, WIG. The everyday words SPICY, ABOUT, ABOVE, TITLE and ASSIST also start with a word on that list.

**5. After the browser's graphics are reset, the card goes blank, and "Save picture" saves an empty picture.**

Input: in Lagoon 1, bite LED, DEW, DEER, LADY, and wait for the ending. Reset the graphics, as a driver's crash would. I used DevTools' `Browser.crashGpuProcess`, with Chromium drawing through SwiftShader. Then press "Save picture".

Right answer: the card comes back, as the shark does, and the picture shows the necklace.

What it did: the card stayed blank, and "Necklace from Lagoon 1.png" was saved with nothing in it and no warning. Closing the ending and opening it again brings the card back.

### For the owner to decide

- **The teeth themselves can spell a coarse word, and a daily catch does so on 2027-01-29.** No rule forbids it, and dealing those meals differently would break the rule that a name always deals the same meal.
  - In that catch (`daily-20847`), the hints lead through LAWN, AWE, SWAN, SLEEK. The shark's cord then reads W A N K, and the card's necklace starts with it.
  - The front row of the catch of 2027-03-26 (`daily-20903`) is dealt as R A P E K E V, with the K in gold. That of 2028-10-03 ends in G O O K, and Abyss 188's starts with J I S M.
  - The whole necklace on the card is R A P E in Lagoon 86, after PET, ART, TAPE, TAPE. It's A N A L in Lagoon 138, after BAN, FAN, LANE, SALE.
- **Typing the rest of a hinted word can get the jaw stuck.** In Reef 62, after TAX, TAPE, TAME, FED, Hint says "Try a word that starts with C." Type AMP and bite: "Stuck jaw!" The hint's word is CAMP too, but with the other A and the other P, and nothing says so. By my model, typing the hinted words leads to a dead end in 8 of the first 100 Abyss meals.
- **On a phone, the ending opens under a finger that's going for "See your necklace".** At 360 by 640, finish Lagoon 1, and tap that button 1.9 seconds after the last bite. The tap lands on "Dive to the Reef", so Reef 1 opens and the card is hardly seen. The necklace is kept.
- **A killed browser loses a necklace that it has just shown,** as README.md warns. I finished Lagoon 1, and Lagoon 2 eight seconds later, and killed Chromium 1, 3, 7, 15 and 30 seconds after that. Each time, Lagoon 2's necklace and all its bites were gone. After 70 seconds they were kept.

### What I tried

Apart from the above, none of this did harm.
- Dealing the first 40,000 meals of each kind, in a native build of the rules. None stopped with an error, repeated another of its kind, or had an empty column or no gold. I searched the early ones' rows, necklaces and hints for coarse words.
- The longest search after a first bite in 400 Abyss meals. Its hint took 0.05 s, with the processor slowed four times.
- The saved pictures of a daily catch, Wreck 999999 and an Abyss meal with wide words.
- Storage that's blocked outright, storage that another tab empties, a necklace replaced while another tab shows it, and a script that's slow to load.
- Six locales, among them Thai, Persian and Arabic, in time zones from UTC-11 to UTC+14.
- A whole Abyss meal by touch, turning the phone halfway. A long preview in six windows, larger text and forced colours. With forced colours the goals lose their pearls, but the game can be played.
- The Tab order, the focus after a dialog or a button goes, and Enter held into the ending.
- That sounds start, and that none does once sound is off. The page's memory stayed near 6 MB over 80 idle seconds.

I didn't try any other browser, a real phone or a screen reader, and didn't listen to the sounds.
