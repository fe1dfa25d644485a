# Reviews

## 2027-01-09, of c151048

**No bug was found.**

### What was tried

All but the last of these were done on the built site in Chromium, with no panic or console error.

- **Links:** 34 addresses, with escapes, repeats, huge numbers and stray punctuation. A link over a night that's under way, the same link in two tabs at once, Back and Forward after one, and a clipboard that refuses.
- **Saved games:** three tabs open while one develops, a form left open while another tab plays, storage that's full or blocked, and a saved game cut short.
- **Input:** 16 odd numbers in the form, a held Enter, double clicks and taps, keys while a dialog is open, and a drag that ends off the sky. Also some 16,000 random steps in pairs of tabs, which agreed at the end.
- **Scores:** 60 sorted and marked games, under every sky and weather. Each score, catch, best and copied link matched native code's.
- **Size:** all 105 streaks of a Storm in one group, where a click took about 60 ms. Screens from 320 to 1280 pixels wide, and the print.
- **The rules, as native code:** all 599,994 links read back. In 102,596 rightly sorted groups, no firm fit was over 5° from its source, and Gather never passed a group over at its own source. In 370,186 nearly parallel groups with one wrong track added, no firm fit was over 7° out.

### For the owner to decide

Each of these was seen, and none breaks a rule in SPEC.md, the ticket or README.md. The camera isn't moved unless it says so.

1. **A link wipes a developed night in every tab, unasked.** Develop a night, and open `?night=41` in a second tab. The first tab's score and picture go too, and the marks and groups can't be got back. So a friend's reply can cost you the result that you were about to compare. Should the page ask, or keep the last result?
2. **Gather still mixes two showers.** On Night 6, Quiet, Clear, expose three hours. With all speeds shown, gather at the true sources 2h 16m, +60.1° and 8h 37m, +64.4°, which are some 40° apart. A gets all 21 tracks while B and C stay empty, and the tool says "Nearly parallel tracks". Should it go by the group's speed too?
3. **A link that's been altered can begin another sky with no notice.** `?night=40&SKY=STORM` and `?night=40&amp;sky=storm&amp;weather=cloudy` both begin Night 40, Quiet, Clear, since unknown parts are ignored. That's the slip which links were meant to prevent. Should those names be read too?
4. **A rehearsed night counts toward Best.** Watch all of Night 3 in Clear, leave it undeveloped, and then play it in Cloudy. Its score goes to Cloudy's Best. Should exposing a night use up its first time?
5. **A group with no wrong streak can be told to drop one.** On Night 596, Busy, Clear, put just the ten Cygnids in a group at dawn. The tool says "These tracks don't all meet", and offers "Drop 1 misfit". Dropping it costs 3 of that shower's points, and leaves "A firm fit" that's 4.6° out, give or take 3.9°. That happened in 2 of the 102,596 groups, and in 193 more a good streak was a misfit by its speed. Should "misfit" be worded as a doubt?
6. **Smaller things.** Move the camera at dusk, and begin that same night again in another tab: the first tab's camera stays moved. On a touch screen 320 pixels wide, Redo is partly cut off and the page scrolls sideways by up to 9 pixels, though it fits from 344.

## 2027-01-09, of 95e1d5a

**Two bugs were found.** This review looked where the one above didn't. The camera isn't moved unless it says so.

### Bugs, worst first

**1. A double click on a dialog's button also uses the tool on the sky behind it, and can overwrite an answer.**
- **Input:** in a fresh browser at 1280 × 800, expose all of Night 3. Gather at 5h 40m, +52.6°, press Mark at the fit, and choose 02:00. Take up Mark, press Develop the night, and double-click Keep working.
- **Right answer:** the dialog closes, and A's source is still 5h 43m, +53.0°, as it is after a single click. The player pressed a button that promises to keep their work, and never pointed at the sky. Elsewhere a double click counts once, as on Drop misfits.
- **What it did:** A's source became 3h 00m, +0.4°, the place behind the button, with no notice. Developed like that, the shower is "Not found", and the score is 0 in place of 32. Undo brings the mark back, if the player notices before developing. Clicks 80, 150 and 300 ms apart all did it. So did a double tap at 390 × 760, and a double click on the New night form's Cancel.
- **It moves the camera too.** The ticket says that every night begins at 150°, 55° up, "however it's begun". After a double click on the form's Begin, the readout says "south-west, 30° up". After one on a link's Begin, it says "west, 30° up".

**2. The sky goes blank, and stays so, when the browser's graphics restart.** Nothing that's saved is lost.
- **Input:** open a developed night, or a cloudy one after two hours, in Chromium with accelerated canvases. Then restart its GPU process, as a driver's reset does. This was done by DevTools' `Browser.crashGpuProcess`, with the flags `--enable-gpu --enable-gpu-rasterization --ignore-gpu-blocklist --use-gl=angle --use-angle=swiftshader --enable-unsafe-swiftshader`, and not on a real GPU.
- **Right answer:** the sky comes back, since the browser restores both canvases by itself. README.md says that the picture has every meteor, and that the clouds are drawn for the time that's shown.
- **What it did:** six seconds later, the developed picture was still all black, under "Every meteor, in one exposure". On the cloudy night, aiming brought back the ring and the tracks, but no stars, ground or clouds, so there were no gaps to aim for. Zooming brought those back.

### What else was tried

All but the last of these were done in Chromium, with no panic or console error.

- **Earlier versions:** tabs of 443fe63, cf37c5d and 46f9a03 beside today's, and a link opened over a developed game that has no logbook. The earlier games carried over, and that night was remembered.
- **Input:** double clicks on buttons that move or vanish, a double tap on Develop just where Develop anyway appears, Caps Lock, keys while a slider has the focus, two mouse buttons at once, a pinch while aiming, the chart of speeds, and Undo after a step that changes nothing. Also a question left open while another tab develops and begins again.
- **Screens:** phones on their side, a tablet, a light theme and forced colors.
- **The fit, as native code,** on 1,500 nights under each sky. For rightly sorted groups, in both weathers and after 1 to 8 hours, "give or take" held the true source over 99% of the time, under the warning too. With two wrong tracks in 34,011 firm groups, good ones were blamed 40% of the time, and the tracks were called nearly parallel in another 16%. That's close to README.md's figures.

### For the owner to decide

Each of these was seen, and none breaks a rule in SPEC.md or the ticket.

1. **One Gather can give "A firm fit" where there's no shower.** On Night 15, Quiet, Clear, at dawn, show 28–38 km/s and gather at 3h 06m, +33°. Three of a shower's tracks and two strays give "A firm fit" at 3h 17m, +34.0°, give or take 3.7°, with no misfit. The nearest source is 38° away, and a mark there finds nothing. Of 156,415 simulated clicks that were over 15° from any source and took three tracks or more, 1.5% did that, nearly all on Busy or Storm. Should a fit that rests on two crossing tracks be called firm?
2. **With two wrong tracks, Drop can empty a good group.** On Night 82, Quiet, Clear, at dawn, one shower's 11 streaks have a firm fit at 23h 54m, +55.6°. Add streaks 22 and 42, counting from 0. The tool offers "Drop 13 misfits", which takes them all. Every good streak was a misfit in 127 of the 34,011 groups above. Should Drop be offered when it would take most of a group?
3. **A browser that's killed forgets the latest play.** Expose an hour, and seven seconds later the other seven, two seconds apart. Kill Chromium some 15 seconds after the last. The game reopens with just one hour exposed. Stet's guide says that this storage can lose a minute, and README.md doesn't mention it. Is that acceptable?
4. **A tab from before cloudy nights shows what the cloud hid.** Three hours into Night 40, Storm, Cloudy, today's tab has 17 streaks, and one of cf37c5d has 40. README.md says that such a tab saves the game as a clear one. Built with today's Stet, it didn't: it said "Your changes couldn't be saved on this device", and the saved game was unharmed. Should README.md say so?
5. **Smaller things.** Save the picture while a shower is picked out, and the print has every other meteor too faint to make out. On Night 1040, Storm, with the showers at 12h 21m, +30.6° in A and 12h 23m, +47.0° in B, a Gather 7° from B's fit and 9.5° from A's goes to A, even with B in hand, as README.md says. In forced colors, a group's hourly bars vanish but for the chosen one, though their counts stay.
