# Reviews

## 2027-01-09, at ccae4cf

### Bug: Hint says that no run would help, when the turns that are left would solve the wash

**Input.** With nothing saved, in Cottons no. 1, run these three sheets in pure vinegar, and turn none:

1. The Stain.
2. The Ankle sock, T-shirt, Mitten, Rugby sock and Shorts.
3. The Scarf, Bed sock and Bobble hat.

Two pairs now match the stain: the Mitten with the Rugby sock, and the Mitten with the Scarf. Press Hint.

**The right answer** is to turn sheet 1 in a blend such as 3 vinegar + 1 spirit, and then the garments' sheets in the same blend. That gives the Scarf and the Ankle sock a ✕ each, and leaves nothing confused. SPEC.md says that hints choose a solvent that separates the spots still confused, and here there's such a solvent, with three turns left to use it.

**What it did.** It took the star, and said "No run that's left would separate the spots that are still confused", whichever sheet was at hand. A player who believes it stakes their one accusation on a guess. Once sheet 1 has been turned by hand, Hint does suggest a turn in that blend.

README.md promises a hint only where a single run or turn would help, so no claim is broken. It counts as a bug because the player is told that the paper can't help, after an ordinary opening. In my own model of the rules, that opening in the default blend gets this answer in 1,702 of the 2,997 washes outside the Eco cycle, though three turns would clear up every spot. In 1,161 of those, a wrong group still matches the stain. Delicates no. 1 is one, and the page gives that answer there too.

### For the owner to decide

README.md names each of these, and I saw each on the page.

- **Remove doesn't give a messed-up wash fresh paper.** Take a hint in Cottons no. 2, leave it and remove it. "Next wash" skips it, and choosing it brings back the old game, with the hint's charge. The ticket's "want rid of" could be read either way.
- **One bad game loses the whole save.** With one overpoured Eco wash left midway, the page also drops the record and every other wash. It says that it's starting afresh, and keeps the old text. I found no way to make such a save by playing.
- **With the browser's storage full, a reload gives back solvent and the hint's star.** In Eco wash no. 1, a hint and its run left 6-2-3, and a reload brought back 7-5-3 with no charge. The page does say that it couldn't save.

### What else was tried, with nothing found

All on the built page in Chromium, except where a model is named.

- **Random play:** 5,270 steps in two tabs, one the size of a phone, with reloads. The sheets, ✕ marks, bottles, hints, warnings, stars, record and list all matched a model written for this review.
- **All 3,996 washes, in that model:** they're all different, each stain has one explanation, and no one blend settles an Eco wash. After the hints from blank paper, what the player can see fits just one group.
- **Doing it twice:** double clicks on Remove, Carry on, Start and Next wash at four sizes, a double tap on Remove, and Enter held down on Accuse. A double click removes just one row.
- **Saves:** one cut short, one spoiled or cleared under an open tab, a tab that missed a move, Back after another tab's move, and a record of 3,995 washes.
- **The dialog:** odd text for a number, and 30 rows on screens down to 320 by 256, with and without the warning about practice.
- **While a run climbs:** changing sheets, and accusing.
