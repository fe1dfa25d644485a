# Reviews

## 2027-01-09, of c151048

**No bug was found.**

### What was tried

All but the last of these were done on the built site in Chromium, with no panic or console error.

- **Links:** 34 addresses, with escapes, repeats, huge numbers and stray punctuation. A link over a night that's under way, the same link in two tabs at once, Back and Forward after one, and a clipboard that refuses.
- **Saved games:** three tabs open while one develops, a form left open while another tab plays, storage that's full or blocked, and a saved game cut short.
- **Input:** 16 odd numbers in the form, a held Enter, double clicks and taps, keys while a dialog is open, and a drag that ends off the sky. Also some 16,000 random steps in pairs of tabs, which agreed at the end.
- **Scores:** 60 sorted and marked games, under every sky and weather. Each score, catch, best and copied link matched native code's.
- **Size:** all 105 streaks of a Storm in one group, where a click took about 60 ms. Screens from 320 to 1280 pixels wide, and the print.
- **The rules, as native code:** all 599,994 links read back. In 102,596 rightly sorted groups, no firm fit was over 5° from its source, and Gather never passed a group over at its own source. In 370,186 nearly parallel groups with one wrong track added, no firm fit was over 7° out.

### For the owner to decide

Each of these was seen, and none breaks a rule in SPEC.md, the ticket or README.md. The camera isn't moved unless it says so.

1. **A link wipes a developed night in every tab, unasked.** Develop a night, and open `?night=41` in a second tab. The first tab's score and picture go too, and the marks and groups can't be got back. So a friend's reply can cost you the result that you were about to compare. Should the page ask, or keep the last result?
2. **Gather still mixes two showers.** On Night 6, Quiet, Clear, expose three hours. With all speeds shown, gather at the true sources 2h 16m, +60.1° and 8h 37m, +64.4°, which are some 40° apart. A gets all 21 tracks while B and C stay empty, and the tool says "Nearly parallel tracks". Should it go by the group's speed too?
3. **A link that's been altered can begin another sky with no notice.** `?night=40&SKY=STORM` and `?night=40&amp;sky=storm&amp;weather=cloudy` both begin Night 40, Quiet, Clear, since unknown parts are ignored. That's the slip which links were meant to prevent. Should those names be read too?
4. **A rehearsed night counts toward Best.** Watch all of Night 3 in Clear, leave it undeveloped, and then play it in Cloudy. Its score goes to Cloudy's Best. Should exposing a night use up its first time?
5. **A group with no wrong streak can be told to drop one.** On Night 596, Busy, Clear, put just the ten Cygnids in a group at dawn. The tool says "These tracks don't all meet", and offers "Drop 1 misfit". Dropping it costs 3 of that shower's points, and leaves "A firm fit" that's 4.6° out, give or take 3.9°. That happened in 2 of the 102,596 groups, and in 193 more a good streak was a misfit by its speed. Should "misfit" be worded as a doubt?
6. **Smaller things.** Move the camera at dusk, and begin that same night again in another tab: the first tab's camera stays moved. On a touch screen 320 pixels wide, Redo is partly cut off and the page scrolls sideways by up to 9 pixels, though it fits from 344.
