# Where the Meteors Begin

A game in a web page. Several meteor showers overlap tonight, along with strays that belong to none. You have one narrow camera and eight hours to find where each shower begins.

1. **Aim** the camera's ring, and expose an hour. Each streak that it catches is extended backward across the sky, and colored by its speed.
2. **Gather** tracks where those of one color cross, or **Pick** them one by one. The chart of speeds narrows the sky to one band. Each group is fitted to a source as you go.
3. At dawn, **Mark** each group's source and its busiest hour. Then develop the night, to get your score and every meteor that fell in one picture, which you can save.

It works with a mouse, fingers or the keyboard, and `?` lists the keys. The game is kept in the browser. A night is made from its number and its sky (Quiet, Busy or Storm), so a friend can play the same one. Its weather is Clear or Cloudy. Both have the same meteors, but drifting cloud hides most of them, and you have to aim for the gaps. **Copy link** gives you an address to send, which begins the same night under the same sky and weather. The constellations are the real ones, roughly placed and seen from 50° north. The showers and the faint stars are made up.

It's written in Stet, whose pages are experimental, and has been tried only in Chromium. It needs Node 22.15 or later, and its page tests need Chromium.

    stet run --watch    # serves it at http://127.0.0.1:8080
    stet test           # runs the tests, and with --scripts the one in test/ too
    stet prove          # proves the claims
    stet release        # writes the site to site/dist

## The rules that it keeps

Every proof below has the same three gaps.
- **The page itself is only tested.** The proofs are of the rules that it calls. They don't show that it hands a rule the right game, or that it rightly shows, saves and acts on the answer.
- **Some of the geometry is only tested:** the angle between two places, the angle by which a track misses a place, and where the horizon is. The prover can't follow those sums, so a proved rule that gives such an angle takes it on trust.
- **A crash isn't ruled out.** A proof says that an answer is right if one is given.

There are just 299,997 nights, so some rules are *tried on every night*, by slow/every_night.stet. That takes two minutes of a processor's time, and the gate doesn't run it, so run it after a change to the night, the camera or the geometry. It runs as native code, and not as the page's JavaScript.

    stet build slow/every_night.stet && tmp/every_night

**Every meteor belongs to exactly one shower, or is a stray.**
- Proved: a night has as many showers as its sky calls for, and each meteor is a stray or names one of them, and has that shower's speed. In your notebook, a streak is listed in just one group, or as loose. Moving some streaks moves no others, and marking or clearing a group changes no other. Gather offers just the loose streaks of the chosen speeds that lead back to within 4.5° of its place.
- Tried on every night: a shower's busiest hour has at least twice the meteors of any other, and sources are at least 12° apart.
- Only tested: that Gather's 4.5° is measured rightly. Leading back is proved for the fit's 5° alone.

**Streaks are extended along great circles, so the sky's turning never moves a source among the stars.** Everything is kept in the stars' own coordinates. It's the horizon that turns, and the fitting tool is never told the time.
- Proved: whatever the hour, both ends of a shower's meteor are on one great circle with that shower's source. Every point that's worked out along a track is on that track's great circle. Both allow 10⁻¹² for rounding. The track that the camera measures leaves the middle of its meteor, and heads back toward where the meteor started. Its great circle passes within 3.27° of every place on the meteor's own, and so of its shower's source. The measured speed is within 4.26 km/s. A group's fit depends on its own tracks alone.
- Checked as each meteor is made, and tried on every night: it's from 2° to 20° long, it falls within its hour, and a shower's flies away from its source. A meteor that didn't would panic.
- Tried on every night: the source is on the part of the track that's followed, up to 105° behind the streak.
- Only tested: that streaks, tracks and sources are drawn in the right places as the sky turns.

**The fitting tool warns when nearly parallel tracks leave the source uncertain.** It says "Nearly parallel tracks" in two cases: when every two tracks cross at under 20°, and when they cross more steeply but leave a long, thin doubt, unless there's an odd track (see below). A doubt is long and thin if it reaches over 4° each way, and is over 2.5 times as long as it's wide. So two good tracks get the warning until they cross at about 44°. With three or more, the doubt is worked out without the one that matters most, so one crossing track doesn't lift the warning from a bundle. Only a bundle of more than 20 can be enough to pin the source without that track.
- Proved, of the warning: two or more tracks that are all nearly parallel to each other always get it. Unless a track is odd, a fit that shows a place gets it in just the two cases above. A track is called odd only if the others are firm without it, at a place that it doesn't lead back to. In a firm fit of up to 21 tracks, every line through the source is crossed at over 10° by at least two of them, so one crossing track never makes a bundle of 20 firm.
- Proved, of a firm fit: it has at least three tracks, each leads back to within 5° of the source, and the tool's own estimate of its error is 4° or less. Any fit that meets those, and has no warning or odd track, is firm. So is any group of up to 500 tracks that each lead back to within 1.25° of the fitted place, if two separate pairs of them cross at 70° or more.
- Proved, of the words: tracks count as nearly parallel when they cross at under 20°. A track leads back to the places within 5° of it that are up to 105° behind its streak, and to no others. Both allow a few hundredths of a degree.
- Only tested: that a fitted place is found, and that it's the best one, on which the rules for a firm fit rely. Also the ellipse's direction and its exact radii, and that a bundle with one crossing track gets this warning and not another. On 30 nights, every firm fit of a rightly sorted shower was within 4° of the truth. That's no guarantee: on 3,000 nights, one of 30,190 was 4.2° out.
- Its limits: a firm fit can be where there's no shower, if tracks happen to cross there. On Night 15, Quiet, showing 28–38 km/s and gathering at 3h 06m, +33.0° gives one.

**One wrong track in a good group is singled out.** A track is the *odd one* if its group's fit isn't firm, the fit would be firm without it, and it doesn't lead back to within 5° of that firm fit's source. The tool then says "These tracks don't all meet", and calls that track a *misfit*. Any other streak is then a misfit only if its speed is wrong. If several tracks could be the odd one, it's the one whose great circle passes farthest from the others' source, or in a tie the earliest. Meanwhile the tool shows the others' fit. A group's speed is the median of its streaks' speeds, leaving out any odd one. Of an even number, that's the higher of the middle two.
- Proved: whenever a group has such a track, the verdict is that the tracks don't all meet, and never that they're nearly parallel. Exactly one track fails to lead back to the place that's shown, and it's one that could be the odd one. The group's misfits are then just that track, and its streaks that are over 5 km/s from its speed. A group's speed is the median that's given here, and whatever speed an odd track has, the group's speed and its other misfits are the same.
- Only tested: the choice among several, which place is shown, and that the page gives this verdict and speed, and offers that track to drop.
- Its limits: with two or more wrong tracks, the tool may blame good ones, or call the tracks nearly parallel. With two added to a firm group, in 68,019 tries on 3,000 simulated nights, it did the first 35% of the time, and the second another 17%. Those were 28% and 35% with a camera that was never moved, and 41% and 1% with one that turned 135° each hour. A good track takes the blame if it has as good a claim to be the odd one, as on Storm 134. Even a group with no wrong streak can have a misfit: by its direction very rarely, as on Busy 596, and by its speed in about one group in 500. A stray that leads to within 5° of the source isn't odd, so it's a misfit only by its speed, which counts toward the median.

**Dropping misfits never empties a group.** In a group with no odd track, a streak is *suspect* if it's over 5 km/s from the group's speed, or if the tracks don't all meet and it doesn't lead back to the place that's shown. The suspects are the misfits, unless they're half of the group or more. Then Drop holds back, and only the streaks that are over 5 km/s from the group's speed are misfits. With no misfits, Drop isn't offered.
- Proved: a group with no odd track has just the misfits that are given here. Any group that has streaks has one that's no misfit.
- Only tested: that the page offers and drops just the misfits.
- Its limits: when Drop holds back, it leaves any wrong track that has the right speed. It can still take good tracks, if the suspects are under half of the group, or by their speeds.

**Gather keeps a second shower out of a group.** A firm fit within 10° of the click gets the tracks, whatever its speed. Of several, it's the nearest, whichever group is in hand, or in an exact tie the earlier letter. Failing that, the group in hand gets them, unless it's passed over. It's passed over if it's known to lead elsewhere: its fit is firm or has an odd track, and is 10° or more away, or its tracks are nearly parallel, and their line passes as far off. It's also passed over if fewer than half of its streaks *agree* with the click. A streak agrees if its speed is among those shown, and its track leads back to within 10° of the click. An empty group is never passed over. When the group in hand is, the first empty group gets the tracks. If none is empty, Gather refuses: nothing changes, there's nothing to undo, and a notice says to choose another group, clear one, or use Pick. The cursor shows the refusal before the click. Pick can put any streak in any group.
- Proved: Gather's choice of group, or its refusal, is just as given here. So it never chooses a group whose fit is firm and 10° or more away, and of the firm fits within 10°, none is nearer than the one that it chooses. That doesn't prove that two showers never mix, and sometimes they do (see the limits).
- Only tested: that the 10° and the line of nearly parallel tracks are measured rightly, that the page lists the groups in order of letter, that it puts the tracks in the group that was chosen, that a refusal changes nothing, and the cursor and the notice.
- Its limits: two showers may still mix when half of the group happens to agree. Three hours into 300 simulated nights, 54 of 1,172 clicks on true sources did that with all speeds shown, and none did with just the shower's own. Sources are at least 12° apart, so a click between two close ones can be within 10° of the other's firm fit, which then gets the tracks unless their own is firm and nearer.

**A cloudy night catches just what the clear one would, less the hidden meteors.** The clouds depend on the night's number alone, and take no part in the stars' turning. The wind comes from bearing 47° × the number. Six round clouds, each 40° in radius, circle a level axis that lies across the wind, at 20° an hour, rising upwind. Their middles are 60° apart round the axis, and by turns 30° left and right of the circle that passes overhead, as you face upwind. At dusk, a left one's middle is 10° × the number past rising. A meteor is *hidden* if its middle is in a cloud at the moment that it falls. It leaves no streak and no flash, but counts in its hour's tally, and is in the developed picture. Any other is seen whole, and measured as on a clear night. New players and games from an earlier version get Clear.
- Proved: with the same aims, a cloudy night catches the clear one's meteors less the hidden ones, in the same order, and each streak is measured from its meteor alone. Every meteor of an exposed hour counts in the tally, but only those that aren't hidden get a flash. In the results, the numbers caught and hidden add up to the clear night's catch. A clear game has no clouds and hides nothing, and a cloudy one's clouds go by its number alone.
- Only tested: where the clouds are, and so which meteors are hidden, against a plain model and on worked cases. Also the form, the title, earlier games, and what the tally and the results show.
- Its limits: a shower with no streak caught earns none of the 25 points for streaks, as on a clear night, where that hardly happens. A tab that's still running an earlier version takes a cloudy game for a clear one, and saves it as one.
- On 1,080 simulated cloudy nights, with streaks rightly sorted, marks at the fits and the tallest bars chosen, a camera that was never moved scored 66.6 on average, and one that followed the gaps 98.9.

**The forecast is of the very clouds that hide meteors.** An aim's *clear share* is the part of the ring's area that's free of cloud, averaged over the hour, as a whole percent. It says nothing of the meteors, and every hour has an aim that's at least 65% clear. While you aim, the readout gives it for the coming hour, and a dashed outline shows where the clouds will be when that hour ends. You're aiming whenever the sky shows the present and the shutter is shut, whichever tool is in hand. Each exposed hour keeps its share, in the timeline and under each group's bars. Clouds are drawn for the time that's shown, behind all of your work, but not on the Whole night chart or once the night is developed. Their soft edges reach 3° each side of the true ones.
- Checked by the compiler: the forecast is worked out from just the clouds, the aim and the hour, in a file that can't make a night.
- Tried on every night, by the gate: every hour has an aim that's forecast at least 65% clear. That takes 360 nights, since it's proved that the clouds repeat after so many.
- Only tested: that the share is within 1.5 of the part of the ring where meteors wouldn't be hidden, and all that's drawn and shown. On those simulated nights, the forecasts added up to within 0.4% of what was caught.

**The page gives away no answer until the night is developed.** Until then it shows the streaks that were caught, each hour's tally, and a flash for every meteor that isn't hidden, as it falls. A flash has its meteor's true path, and the color of its true speed, but lasts half a second. Only the results say how many crossed the ring behind cloud.
- Proved: the streaks, flashes and tallies come only from what could be seen in the exposed hours. Beyond that, they say nothing of the showers, of which one a meteor is from, or of later hours. Of a hidden meteor they give just the time, and not whether it crossed the ring. What could be seen includes every flash's true path and speed, so flashes are still a clue. The answers are given out once the night is developed, and never before.
- Checked by the compiler: only state/session.stet may make a night, and it keeps that private.
- Only tested: that the session hands on nothing else, and that an hour's streaks and tally appear no sooner than their meteors fall. Page tests look for the showers' names, their sources and uncaught meteors before and after developing.
- Its limits: the night is made in your browser from its number, so it's no secret from someone who reads the code. You can start a night again once you've seen its answers, but it won't count toward Best. You can also watch a night in Clear, give it up undeveloped, and then play it in Cloudy, which does count. Meteors flash outside the camera's ring too, which a narrow camera wouldn't show, and a player who has asked for reduced motion gets no flashes.

**A night's number always means the same night.** Friends share it, and a saved game names its streaks by their positions.
- Proved: a night's meteors are in order of time, and exposing an hour never renumbers the streaks before it.
- Tried on every night: each meteor's time, shower and measured speed are as they were.
- Only tested: all else about nine nights under each sky, to six places, and that a saved Busy game and a saved Storm game open in the page with the same streaks.

**A copied link names just the night, sky and weather that it was copied from, and reads back as the same three.** It tells nothing else about your game. It's the page's own address, with an ending such as `?night=40&sky=storm&weather=cloudy` in place of any query or fragment that it had. If the browser won't copy it, it's shown for you to copy by hand. A link's parts may come in any order, and their values in capitals, but not their names. Other parts are ignored, and of a repeated part the first counts. With no sky it's Quiet, and with no weather it's Clear. A link is *bad* if its night is missing or isn't a number from 1 to 99999 in digits alone, or if its sky or weather is unknown. The page then opens as it would without it, and says "That link doesn't name a night." An address with none of the three parts is no link, and gets no notice.
- Proved: the link that's written for a game reads back as that game's night, sky and weather. Any two games that share those three get the same link from the same page.
- Only tested: the link's spelling, how any other address is read, that the button copies the link of the game that's shown, and the notices. The browser's refusal is faked in the tests.

**Opening a link begins its night, but never gives up yours unasked.** If you're in the middle of another night, with an hour exposed and not yet developed, the page asks first, since a link often opens in a new tab, and tabs share one game. A link to the very night, sky and weather that's saved opens that game where you left it, even if it's developed. Once a link has been dealt with, it's taken out of the address, so a reload doesn't follow it again.
- Proved: a link to the saved night carries on with it. Any other asks first if you're in the middle of a night, and otherwise begins at once.
- Only tested: that the page acts on that choice and on your answer, and tidies the address.
- Its limits: as with the form, a developed night's picture and results are replaced without a question, in every tab. To play the saved night again, use New night.

**Every night begins with the camera at bearing 150°, 55° up,** whether it's begun from the form, by a link or in another tab.
- Only tested.
- Its limits: if another tab begins the same night again before any hour is exposed, nothing that's saved changes, so this tab's camera stays where it was put.

**Developing a night again never changes a best score.** Only the first time that a night is developed in this browser counts toward Best. Best is kept for each sky in each weather, but a night is just its number and its sky, so developing it in either weather uses up its first time in both. It's remembered across reloads and tabs, and so is a saved night that an earlier version developed. Giving a night up undeveloped doesn't use up its first time. A replay is played and scored as usual. The New night form says that it doesn't count, or a notice does if a link begins it, and so do its results. Best scores that an earlier version kept stay, as Clear's.
- Proved: once a night is in the logbook, which lists the nights that you've developed, developing it again changes no best score, whatever was developed in between. Its first time raises its own sky's best to its score, if that's higher, and changes no other. Entering a night in the logbook enters no other.
- Only tested: that the page enters a night just when it's developed, and before it counts the score, that a score goes to its own weather's bests, that the logbook outlasts a reload and reaches other tabs, and what the form and the results say.
- Its limits: an earlier version saved just its latest game, so the nights before that one can each count once more. So can a night that the browser wouldn't save, after a reload.

**One tab never spoils another's work.** Tabs share one game. If it has moved on in a way that a tab hasn't heard of, or while that tab was asking whether to develop or to follow a link, the next step there isn't taken. The tab catches up, and says so.
- Only tested, for each way to change the game. Two tabs that save within a few milliseconds of each other can still lose a step, since a browser has no lock on its storage.
- Its limits: a browser that's killed can lose the last minute's play.

**A double click or double tap that closes a dialog counts once.** That goes for its buttons and for a click outside it. The rest does nothing to the sky or the control that was behind, and doesn't move the focus. A press is part of the rest if it comes within half a second of the last one's release, and within 8 pixels of it, or 32 for a finger or a pen. Any other counts as usual.
- Only tested, with a mouse and a finger: each button that closes a dialog, and a click outside one over the page's controls.
- Its limits: a device that's set to allow a slower double click still gets half a second.

**The picture has every meteor of the night.** It opens with at least the middle of each in view, on any screen and also after a reload, and the print has them all too. Only the chart at dawn, before developing, opens zoomed in on a narrow screen.
- Only tested: the chart's room on canvases of any shape, and how the page opens it on six screens.
- Its limits: the far end of a meteor at the edge can be cut off. The saved picture keeps a shower that's picked out, with the other meteors faint.

**The sky comes back by itself after the browser's graphics restart,** at any stage of a game, with the same zoom, time and chosen shower.
- Only tested, at six stages, by test/graphics_restart.mjs. It crashes Chromium's GPU process, on a GPU that's drawn in software, and is skipped if Chromium can't do that.

**From 320 pixels up, every control fits across the screen,** and nothing scrolls sideways. Below 360 pixels, the tools keep their names and lose their icons.
- Only tested, on a touch screen of six widths, at each stage and in each dialog.

**A group that's marked at its fit shows its letter once there.** That's the fit's letter, which keeps its "?" if the fit isn't firm. A mark counts as at the fit if it's drawn within 6 pixels of it.
- Only tested, for firm fits.

**A game is fair.**
- Proved: within one game, an exposed hour's aim can't be changed. A game can't be developed until all eight hours are exposed, and its notebook can't be changed afterward. The camera catches just the meteors of the exposed hours that are in that hour's frame and aren't hidden, and the notebook is judged against those. Marks are paired with the showers within 15° of them, nearest first, and no mark or shower is used twice. Each shower's points are as given below, and the score is their average, rounded down, from 0 to 100.
- Only tested: whether a meteor is in the frame, and that you get just one group for each shower.
- Its limits: you can give a night up undeveloped, begin it again with better aims, and still have it count toward Best.

Each shower is worth 100 points, and the score is their average. A mark within 1.5° of the source gets 50, less 5 for each degree beyond, to the nearest point, and one that's over 15° away finds nothing. The right hour gets 25, and one next to it 10. The last 25 go by the streaks that were rightly grouped, out of those that were in the group or should have been, rounded down.

## The code

All of the page is in site/src.

| Folder | What's in it |
|-|-|
| rules/ | The geometry, the night, the clouds and their forecast, the camera, the fit, the notebook, the score, the logbook, the link and what the page may know, as plain functions. All the claims are here, and their longer proofs are in rules/proofs/ |
| sky/ | The star atlas, and the lens that maps the sky to the canvas |
| paint/ | Functions that paint a scene on a 2D canvas |
| state/ | The page's vars, and what changes them |
| views/ | The markup and its styles |

The page tests are beside app.stet. Any change to the random draws in rules/night.stet changes what each night's number means, and so spoils games that are saved. rules/numbering.tests fails if that happens.

Of Stet's parts, it uses the look, icons, dialogs, toasts, tabs, tooltips, shortcuts, the range slider, undo and gestures. It takes the zoom rules and buttons from extra/zoomable, but leaves its `Zoomable` frame, since the sky has to be painted afresh to stay sharp, and a drag has to be able to carry the camera. It leaves the `Taps` of gestures, which allows less than the usual half second for a double click. It leaves extra/data_table, since the report is a few cards with nothing to sort.
