# Reviews

## 2027-01-09, at ccae4cf

### Bug: Hint says that no run would help, when the turns that are left would solve the wash

**Input.** With nothing saved, in Cottons no. 1, run these three sheets in pure vinegar, and turn none:

1. The Stain.
2. The Ankle sock, T-shirt, Mitten, Rugby sock and Shorts.
3. The Scarf, Bed sock and Bobble hat.

Two pairs now match the stain: the Mitten with the Rugby sock, and the Mitten with the Scarf. Press Hint.

**The right answer** is to turn sheet 1 in a blend such as 3 vinegar + 1 spirit, and then the garments' sheets in the same blend. That gives the Scarf and the Ankle sock a ✕ each, and leaves nothing confused. SPEC.md says that hints choose a solvent that separates the spots still confused, and here there's such a solvent, with three turns left to use it.

**What it did.** It took the star, and said "No run that's left would separate the spots that are still confused", whichever sheet was at hand. A player who believes it stakes their one accusation on a guess. Once sheet 1 has been turned by hand, Hint does suggest a turn in that blend.

README.md promises a hint only where a single run or turn would help, so no claim is broken. It counts as a bug because the player is told that the paper can't help, after an ordinary opening. In my own model of the rules, that opening in the default blend gets this answer in 1,702 of the 2,997 washes outside the Eco cycle, though three turns would clear up every spot. In 1,161 of those, a wrong group still matches the stain. Delicates no. 1 is one, and the page gives that answer there too.

### For the owner to decide

README.md names each of these, and I saw each on the page.

- **Remove doesn't give a messed-up wash fresh paper.** Take a hint in Cottons no. 2, leave it and remove it. "Next wash" skips it, and choosing it brings back the old game, with the hint's charge. The ticket's "want rid of" could be read either way.
- **One bad game loses the whole save.** With one overpoured Eco wash left midway, the page also drops the record and every other wash. It says that it's starting afresh, and keeps the old text. I found no way to make such a save by playing.
- **With the browser's storage full, a reload gives back solvent and the hint's star.** In Eco wash no. 1, a hint and its run left 6-2-3, and a reload brought back 7-5-3 with no charge. The page does say that it couldn't save.

### What else was tried, with nothing found

All on the built page in Chromium, except where a model is named.

- **Random play:** 5,270 steps in two tabs, one the size of a phone, with reloads. The sheets, ✕ marks, bottles, hints, warnings, stars, record and list all matched a model written for this review.
- **All 3,996 washes, in that model:** they're all different, each stain has one explanation, and no one blend settles an Eco wash. After the hints from blank paper, what the player can see fits just one group.
- **Doing it twice:** double clicks on Remove, Carry on, Start and Next wash at four sizes, a double tap on Remove, and Enter held down on Accuse. A double click removes just one row.
- **Saves:** one cut short, one spoiled or cleared under an open tab, a tab that missed a move, Back after another tab's move, and a record of 3,995 washes.
- **The dialog:** odd text for a number, and 30 rows on screens down to 320 by 256, with and without the warning about practice.
- **While a run climbs:** changing sheets, and accusing.

## 2027-01-09, at b396914

A second look at the same code, so all of the above still stands. The counts are from a new model of the hints, and each example was then played on the built page.

### Bug: one dab on the next sheet still makes the hints run out

**Input.** With nothing saved, start Boil wash no. 359. Run the Ankle sock, T-shirt, Mitten, Rugby sock and Shorts in the default blend, 2 water + 1 vinegar + 1 spirit. Dab the Shorts, which goes on sheet 2. Press Hint and make its run, until it has none to suggest.

**The right answer** is "No spots are confused any more", as it is when sheet 2 is left blank. The dab spends nothing. TICKET.md says that one dab on the next sheet mustn't make the hints run out of paper, and calls that "a bug that we once had".

**What it did.** After five hints, all three sheets were turned, and it said "No run that's left would separate the spots that are still confused". The Mitten and the Shorts then have the same spots on every sheet that they were run on, and only the Shorts ran.

**In an Eco wash, the solvent runs out in the same way.** In no. 6, make case 8's own run: the Stain, the Ankle sock and the T-shirt in the default blend. With sheet 2 blank, two hints leave nothing confused. With the Scarf dabbed on it, they end in "No run that's left…", and the Bobble hat fits with either the Ankle sock or the Shorts.

Case 8 itself, in Cottons no. 9, isn't affected, and no claim is broken. README.md does say that the hints may run out after a player's own runs, so this counts as a bug on the ticket's word. After case 8's run, some single dab turns a solved wash into a guess in 32 of the 999 Eco washes. Outside them it's rare: no. 359 was the only one in four openings of every wash, and there was none in 400,000 random openings that had the Stain.

### For the owner to decide

- **In an Eco wash, the hints often waste the solvent after one sensible run.** README.md names this gap, but not its size. Run the Stain and the first four garments in the default blend, and then follow the hints. In 274 of the 999 washes they end with two or more pairs still fitting, and in 273 of those, two other runs would have left nothing confused. In no. 6, they leave the Bobble hat with either the Ankle sock or the Scarf. Running the Stain, Rugby sock, Shorts, Scarf and Bed sock in 1 water + 3 vinegar, and turning that sheet in 1 vinegar + 3 spirit, settles it.
- **"No spots are confused" can come while a wrong pair adds up to the stain.** In Cottons no. 977, run the Stain, Ankle sock, T-shirt, Mitten and Shorts in pure water, turn the sheet in 1 water + 3 spirit, and follow the two hints. Hint says to find the garments whose dyes add up. On sheet 3 the Mitten and the Rugby sock make just the stain's spots, and neither has a ✕, but accusing them loses. The right pair, the Rugby sock and the Scarf, never shared a blend. It can be worked out from sheet 2 and the dye book, and the answer is true as README.md defines it. A wrong group still fitted in 100 of 1.9 million games that began with a run and a turn of the player's own.
- **With a light high-contrast theme, the words round the paper vanish.** Under `forced-colors: active`, the lanes' names, the ruler and a turned sheet's legend are almost white on white. The blends' dishes and the bottles look empty. The notebook can still be read.
- **At 1280 by 800, Hint's message covers Hint and Accuse.** "No spots are confused" appears under the pointer, and stays until that's moved away or the message is dismissed.
- **Choosing a cycle replaces the number that was typed.** In "New wash", type 42, choose Boil wash and press Start, and you get no. 1. The field does show the change.

### What else was tried, with nothing found

- **Hints from before the first run, in the model:** all 3,996 washes, with any garments in doubt dabbed and any sheet at hand, which is 126,839 endings. Each has nothing confused, a sheet to spare and just one group that fits.
- **The release:** `stet release` passes. Its JavaScript deals all 3,996 washes just as the native code does, each shown within 80 ms.
- **Picking spots:** 699 clicks on run and turned sheets, at four widths from 320 pixels up, each named the right spot and dyes.
- **Doing it twice:** double clicks or taps on Run, Accuse and "Yes, accuse" at six sizes, with and without motion. Enter and Space held down on Run, "Yes, accuse" and Next wash.
- **The display:** dark mode, and resizing between the two layouts during a run and a turn.
