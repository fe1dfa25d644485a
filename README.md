# Where the Meteors Begin

This is a game in a web page, about finding where meteors come from. The meteors of a shower all fly away from one point among the stars, which is its *source*. Tonight several showers overlap, along with strays that belong to none. You have one narrow camera and eight hours to find each shower's source and its busiest hour.

## Run it

The game is written in Stet, whose pages are experimental, and it has been tried only in Chromium. You need Stet, and Node 22.15 or later. Run this command, and then open http://127.0.0.1:8080.

    stet run --watch

You can play with a mouse, fingers or the keyboard, and `?` lists the keys. Your game is kept in the browser.

## Play a first night

A new player gets Night 3, which has three showers. These steps find them all.

1. Leave the camera's ring where it is, and press **Expose** for each of the eight hours. Every meteor that's caught in the ring leaves a *streak*. Its *track* is extended backward across the sky, and colored by its speed.
2. At dawn, drag the two handles under **Speeds** to show 51–59 km/s. With **Gather** in hand, point at the place where the blue tracks cross, and click when the cursor says "Add 18 to A". The fitting tool works out where that group's tracks meet, and says "A firm fit".
3. Press **Mark at the fit**. Then click the group's tallest bar, to choose its busiest hour.
4. Do the same for the other two rows of this table.
5. Press **Develop the night**. You score 97, which is "A night for the atlas", and get a picture of every meteor that fell, which you can save. The only points that you lose are for C's mark, which is 3.0° away.

| Speeds to show | Where the tracks cross | The cursor says | Tallest bar |
|-|-|-|-|
| 51–59 km/s | Left of Perseus, at 5h 40m, +52.6° | Add 18 to A | 02:00 |
| 39–47 km/s | Just above Canes Venatici, at 12h 12m, +48.5° | Add 15 to B | 22:00 |
| 18–26 km/s | Just right of Cepheus, at 22h 39m, +61.3° | Add 12 to C | 01:00 |

On other nights, use **Aim** to move the camera between hours, so that the new tracks cut across the old. **Pick** moves one streak at a time, and at dawn **Mark** puts a source wherever you like.

**New night** lets you choose a night's number, its *sky* (Quiet, Busy or Storm) and its *weather* (Clear or Cloudy). Cloud hides most of the meteors, so you have to aim for the gaps. **Copy link** gives you an address that begins the same night for a friend. The constellations are the real ones, roughly placed and seen from 50° north, but the showers and the faint stars are made up.

## What's proved, in short

Stet's prover shows that these hold for every input.
- Each meteor is a stray or belongs to just one shower, and a shower's meteors line up with its source at any hour.
- Tracks that are all nearly parallel get a warning. Gather chooses its group by the rule below, and Drop never empties a group.
- The answers aren't given out until the night is developed. The score follows the rule below, and a replay never changes a best score.
- A copied link reads back as the same night, sky and weather.

The proofs have three gaps, which apply to every rule below.
- **The page itself is only tested.** The proofs are of the rules that it calls. They don't show that it hands a rule the right game, or that it rightly shows, saves and acts on the answer.
- **Some of the geometry is only tested.** That's the angle between two places, the angle by which a track misses a place, and where the horizon and the clouds are. A proved rule takes those on trust. That a fit finds the best place is only tested too.
- **A crash isn't ruled out.** A proof says that an answer is right if one is given.

There are just 299,997 nights, so some rules that aren't proved are *tried on every night*.

## The rules

The most important come first. Each says what's proved, what's only tested, and what its limits are.

### Every meteor belongs to exactly one shower, or is a stray

- Proved: a night has as many showers as its sky calls for. Each meteor is a stray, or names one of them and has that shower's speed. In your notebook, a streak is in just one group, or is loose. Moving some streaks moves no others, and marking or clearing a group changes no other.
- Tried on every night: a shower's busiest hour has at least twice the meteors of any other, and sources are at least 12° apart.

### The sky's turning never moves a source among the stars

Streaks are extended along great circles, in the stars' own coordinates. It's the horizon that turns, and the fitting tool is never told the time. A track *leads back* to the places within 5° of it that are up to 105° behind its streak.
- Proved, allowing for rounding: whatever the hour, both ends of a shower's meteor are on one great circle with its source, and every point along a track is on that track's great circle. A measured track leaves the middle of its meteor, and heads back toward where that started. Its great circle passes within 3.27° of every place on the meteor's own, and so of the source. The measured speed is within 4.26 km/s. A group's fit depends on its own tracks alone.
- Checked as each meteor is made, and tried on every night: it's from 2° to 20° long, it falls within its hour, and a shower's flies away from its source. A meteor that didn't would panic.
- Tried on every night: the source is no more than 105° behind the streak.
- Only tested: that streaks, tracks and sources are drawn in the right places as the sky turns.

### The fitting tool warns when nearly parallel tracks leave the source uncertain

It says "Nearly parallel tracks" in two cases. The first is when every two tracks cross at under 20°. The second is when they cross more steeply but leave a long, thin doubt, unless a track is odd (see the misfits, below). A doubt is long and thin if it reaches over 4° each way, and is over 2.5 times as long as it's wide. With three tracks or more, it's worked out without the one that matters most, so one crossing track doesn't lift the warning from a bundle of up to 20.

A fit is *firm* if it has at least three tracks, each leads back to its source, the tool puts its error at 4° or less, and it has no warning or odd track.
- Proved, of the warning: two or more tracks that are all nearly parallel always get it. Unless a track is odd, a fit that shows a place gets it in just those two cases. In a firm fit of up to 21 tracks, at least two cross any line through the source at over 10°.
- Proved, of a firm fit: it's just what's given here. Any group of up to 500 tracks is firm if each leads back to within 1.25° of the fitted place, and two separate pairs of them cross at 70° or more.
- Proved, of the words: "nearly parallel" and "leads back" mean the angles that are given, to a few hundredths of a degree.
- Only tested: that a fitted place is found and is the best one, on which the rules for a firm fit rely. The same goes for the direction and exact radii of the doubt's ellipse, and for which warning a bundle with one crossing track gets.
- Its limits: a firm fit of a rightly sorted shower is, very rarely, over 4° out. A firm fit can also be where there's no shower, if tracks happen to cross there. To see one, leave the camera alone all through Night 15, Quiet, show 28–38 km/s, and gather at 3h 06m, +33.0°.

### A game is scored fairly

Each shower is worth 100 points, and the score is their average, rounded down.
- A mark within 1.5° of the source gets 50, less 5 for each degree beyond, to the nearest point. Marks are paired with the showers within 15° of them, nearest first, and no mark or shower is used twice. A shower with no mark earns nothing.
- The right hour gets 25, and one next to it gets 10.
- The last 25 go by the streaks that were rightly grouped, out of those that were in the group or should have been, rounded down.

An exposed hour's aim can't be changed. A game can't be developed until all eight hours are exposed, and its notebook can't be changed afterward.
- Proved: the pairing, the points and those three restrictions are as given, and the score is from 0 to 100. The camera catches just the meteors of the exposed hours that are in that hour's frame and aren't hidden, and the notebook is judged against those.
- Only tested: whether a meteor is in the frame, and that you get just one group for each shower.
- Its limits: a shower with no streak caught earns none of the last 25 points, though that hardly happens on a clear night.

### The page gives away no answer until the night is developed

Until then it shows the streaks that were caught, each hour's tally, and a flash for every meteor that isn't hidden, as it falls. A flash has its meteor's true path and the color of its true speed, but lasts half a second. Only the results say how many meteors crossed the ring behind cloud.
- Proved: the streaks, flashes and tallies come only from what could be seen in the exposed hours. Beyond that, they say nothing of the showers, of which one a meteor is from, or of later hours. Of a hidden meteor they give just the time. The answers are given out once the night is developed, and never before.
- Checked by the compiler: only state/session.stet may make a night, and it keeps that private.
- Only tested: that the session hands on nothing else, and that streaks and tallies appear no sooner than their meteors fall.
- Its limits: the night is made in your browser, so it's no secret from someone who reads the code. Flashes are a clue, and they show outside the camera's ring too. A player who has asked for reduced motion gets none.

### A night's number always means the same night

A night is made from its number and its sky. Friends share those, and a saved game names its streaks by their positions.
- Proved: a night's meteors are in order of time, and exposing an hour never renumbers the streaks before it.
- Tried on every night: each meteor's time, shower and measured speed are as they were.
- Only tested: all else about a few nights under each sky, and that old saved games open with the same streaks.

### Gather keeps a second shower out of a group

Gather takes the loose streaks of the speeds that are shown, if they lead back to within 4.5° of the click. It chooses their group in this order.
1. A firm fit within 10° of the click gets them, whatever its speed, and whichever group is in hand. Of several, it's the nearest, or in an exact tie the earlier letter.
2. The group in hand gets them, unless it's *passed over*.
3. The first empty group gets them.
4. If none is empty, Gather refuses, as its cursor shows before the click. Nothing changes, there's nothing to undo, and a notice says to choose another group, clear one, or use Pick, which can put any streak in any group.

A group is passed over if it's known to *lead elsewhere*. That means that its fit is firm or has an odd track, and is 10° or more away, or that its tracks are nearly parallel, and their line passes as far off. It's also passed over if fewer than half of its streaks *agree* with the click. A streak agrees if its speed is among those shown, and it leads back to within 10° of the click. An empty group is never passed over.
- Proved: the streaks that Gather offers, and its choice of group or its refusal, are just as given here. So it never chooses a group whose fit is firm and 10° or more away.
- Only tested: that the 4.5°, the 10° and the line of nearly parallel tracks are measured rightly, that the page lists the groups in order of letter, and what it does with the choice.
- Its limits: two showers may still mix when half of the group happens to agree, which is far less likely if you narrow the speeds. A click between two close sources can be within 10° of the other's firm fit, which then gets the tracks unless their own is firm and nearer.

### A wrong track is singled out, and dropping misfits never empties a group

A track is *odd* if its group's fit isn't firm, the fit would be firm without it, and it doesn't lead back to that firm fit's source. The tool then says "These tracks don't all meet", and shows the others' fit. If several tracks could be odd, it's the one whose great circle passes farthest from the others' source, or in a tie the earliest.

A group's speed is the median of its streaks' speeds, leaving out any odd one. Of an even number, that's the higher of the middle two. A streak is *off speed* if it's over 5 km/s from that. Drop takes a group's *misfits*, and isn't offered if there are none.
1. With an odd track, the misfits are that track and the streaks that are off speed.
2. With none, they're the *suspects*. A streak is suspect if it's off speed, or if the tracks don't all meet and it doesn't lead back to the place that's shown.
3. But if the suspects are half of the group or more, Drop holds back, and takes only those that are off speed.

- Proved: a group's speed and its misfits are just as given here, and any group that has streaks has one that's no misfit. A track is called odd only if the others are firm without it, at a place that it doesn't lead back to. Whenever a group has an odd track, the verdict is that the tracks don't all meet. Exactly one then fails to lead back to the place that's shown, and it's one that could be odd. An odd track's own speed changes neither the group's speed nor its other misfits.
- Only tested: the choice among several odd tracks, which place is shown, and that the page gives this verdict and speed, and drops just the misfits.
- Its limits: with two or more wrong tracks, the tool often blames good ones, or calls the tracks nearly parallel. Even with one, a good track takes the blame if it has as good a claim to be odd. A group with no wrong streak can have a misfit, rarely by its speed, and very rarely by its direction. A stray that leads back to the source isn't odd, so it's a misfit only by its speed, which counts toward the median. When Drop holds back, it leaves any wrong track that has the right speed. It can take good tracks too, and by speed alone it can take most of a mixed group.

### Cloud only hides meteors, and the forecast is of those very clouds

A cloudy night has the same meteors as the clear one. A meteor is *hidden* if its middle is in a cloud at the moment that it falls. It leaves no streak and no flash, but counts in its hour's tally, and is in the developed picture. Any other is seen whole, and measured as on a clear night. New players, and games from before there was weather, get Clear.

The clouds depend on the night's number alone, and take no part in the stars' turning. The wind comes from bearing 47° × the number. Six round clouds, each 40° in radius, circle a level axis that lies across the wind, at 20° an hour, rising upwind. Their middles are 60° apart round the axis, and by turns 30° left and right of the circle that passes overhead, as you face upwind. At dusk, a left one's middle is 10° × the number past rising. They're drawn for the time that's shown, behind all of your work, but not on the Whole night chart or once the night is developed. Their soft edges reach 3° each side of the true ones.

An aim's *clear share* is the part of the ring's area that's free of cloud, averaged over the hour, as a whole percent. While you aim, the readout gives it for the coming hour, and a dashed outline shows where the clouds will be when that hour ends. You're aiming whenever the sky shows the present and the shutter is shut, whichever tool is in hand. Each exposed hour keeps its share, in the timeline and under each group's bars.
- Proved: with the same aims, a cloudy night catches the clear one's meteors less the hidden ones, in the same order, and each streak is measured from its meteor alone. Every meteor of an exposed hour counts in the tally, but only those that aren't hidden get a flash. In the results, the numbers caught and hidden add up to the clear night's catch. A clear game hides nothing, and a cloudy one's clouds go by its number alone.
- Checked by the compiler: the forecast says nothing of the meteors. It's worked out from the clouds, the aim and the hour, in a file that can't make a night.
- Tried on every night, by `stet test`: every hour has an aim that's forecast at least 65% clear. That takes 360 nights, since it's proved that the clouds then repeat.
- Only tested: where the clouds are, and so which meteors are hidden, that the share is within 1.5 of the truth, that earlier games get Clear, and all that's drawn and shown.
- Its limits: a tab that's still running a version from before there was weather takes a cloudy game for a clear one, and may save it as one.

### Developing a night again never changes a best score

Best is kept for each sky in each weather, and only the first time that a night is developed in this browser counts toward it. Developing a night in either weather uses up its first time in both, but giving it up undeveloped doesn't. A replay is played and scored as usual. The New night form says that it won't count, or a notice does if a link begins it, and its results say so too.

The *logbook* lists the nights that you've developed, across reloads and tabs. It takes in a saved night that an earlier version developed, and that version's best scores stay, as Clear's.
- Proved: once a night is in the logbook, developing it again changes no best score, whatever was developed in between. Its first time raises its own sky's best to its score, if that's higher, and changes no other. Entering a night in the logbook enters no other.
- Only tested: that the page enters a night just when it's developed, and then counts the score toward its own weather's bests, that the logbook outlasts a reload and reaches other tabs, and what the page says.
- Its limits: you can watch a night, give it up undeveloped, and play it again with better aims or in the other weather, and it still counts. An earlier version saved just its latest game, so the nights before that one can each count once more. So can a night that the browser wouldn't save, after a reload.

### One tab never spoils another's work

Tabs share one game. If it has moved on in a way that a tab hasn't heard of, or while that tab was asking whether to develop or to follow a link, the next step there isn't taken. The tab catches up, and says so.
- Only tested, for each way to change the game.
- Its limits: two tabs that save within a few milliseconds of each other can still lose a step, since a browser has no lock on its storage. A browser that's killed can lose the last minute's play.

### A link names just a night, sky and weather, and never gives up your night unasked

A copied link is the page's own address, with an ending such as `?night=40&sky=storm&weather=cloudy` in place of any query or fragment. If the browser won't copy it, it's shown for you to copy by hand.

A link's parts may come in any order, and their values may be in capitals, but not their names. Other parts are ignored, and of a repeated part the first counts. With no sky it's Quiet, and with no weather it's Clear. A link is *bad* if its night is missing or isn't a number from 1 to 99999 in digits alone, or if its sky or weather is unknown. The page then opens as it would without it, and says "That link doesn't name a night." An address with none of the three parts is no link, and gets no notice.

A link to the night, sky and weather that's saved opens that game where you left it, even if it's developed. Any other asks first if you have an hour exposed and haven't yet developed, and otherwise begins at once. The link is then taken out of the address, so a reload doesn't follow it again.
- Proved: a game's link reads back as its night, sky and weather, and any two games that share those get the same link from the same page. Whether a link carries on, asks or begins is as given here.
- Only tested: the link's spelling, how any other address is read, and that the page copies the right link, acts on your answer, gives the notices and tidies the address. The browser's refusal to copy is faked in the tests.
- Its limits: as with the form, a developed night's picture and results are replaced without a question, in every tab. To play the saved night again, use New night.

### Every night begins with the camera at bearing 150°, 55° up

That holds whether it's begun from the form, by a link or in another tab. It also begins with Aim in hand and the sky zoomed out, except that beginning the same night again at its own dusk only puts the camera back.
- Only tested.
- Its limits: if another tab begins the same night again at its own dusk, nothing that's saved changes, so this tab's camera stays where it was put.

### The picture has every meteor of the night

It opens with at least the middle of each in view, on any screen and also after a reload, and the saved picture has them all too. Only the chart at dawn, before developing, opens zoomed in on a narrow screen.
- Only tested: the chart's room on canvases of any shape, and how the page opens it on several screens.
- Its limits: the far end of a meteor at the edge can be cut off. The saved picture keeps a shower that's picked out, with the other meteors faint.

### Smaller rules, which are all only tested

- **From 320 pixels up, every control fits across the screen,** and nothing scrolls sideways. Below 360 pixels, the tools keep their names and lose their icons.
- **A double click or double tap that closes a dialog counts once,** whether it's on a button or outside the dialog. The rest does nothing to what was behind, and doesn't move the focus. A press is part of the rest if it comes within half a second of the last one's release, and within 8 pixels of it, or 32 for a finger or a pen. A device that's set to allow a slower double click still gets half a second.
- **The sky comes back by itself after the browser's graphics restart,** at any stage, with the same zoom, time and chosen shower. Its test uses a GPU that's drawn in software, and is skipped if Chromium can't crash that.
- **A group that's marked at its fit shows its letter once there.** That's the fit's letter, which keeps its "?" if the fit isn't firm, though only firm fits are tested. A mark counts as at the fit if it's drawn within 6 pixels of it.

## The code

    stet test --scripts    # runs the tests, which need Chromium
    stet prove             # proves the claims
    stet release           # writes the site to site/dist

All of the page is in site/src, and app.stet puts it together.

| Where | What's there |
|-|-|
| rules/ | The geometry, the night, the clouds, the camera, the fit, the notebook, the score, the logbook and the link, as plain functions with all of the claims |
| rules/game.stet | The game that's saved, and `NightChoice`, which says which night it is |
| rules/evidence.stet | What the page may know of a night |
| rules/summary.stet | A group's speed and misfits |
| rules/gather_choice.stet | Which group Gather chooses |
| rules/proofs/ | The longer proofs |
| state/ | The page's vars, and what changes them |
| state/session.stet | The game being played, Undo and the guard against other tabs |
| state/records.stet | Best and the logbook |
| state/resets.stet | What's reset, and when |
| views/ | The markup and its styles |
| paint/ | Functions that paint a scene on a 2D canvas |
| sky/ | The star atlas, and the lens that maps the sky to the canvas |

A rule's tests are beside it. The page tests are beside app.stet, each in a file that's named for what it covers. The steps that they share are in helpers.tests, and the aims that all tests share are in rules/sample_aims.tests. test/graphics_restart.mjs is the one script.

Any change to the random draws in rules/night.stet changes what each night's number means, and so spoils games that are saved. rules/numbering.tests fails if that happens. After a change to the night, the camera or the geometry, also run the command below, which tries every night. It takes two minutes of a processor's time, so `stet test` leaves it out. It runs as native code, and not as the page's JavaScript.

    stet build slow/every_night.stet && tmp/every_night

Of Stet's parts, the page uses the look, icons, dialogs, toasts, tabs, tooltips, shortcuts, the range slider, undo and gestures. It takes the zoom rules and buttons from extra/zoomable, but leaves its `Zoomable` frame, since the sky has to be painted afresh to stay sharp, and a drag has to be able to carry the camera. It leaves the `Taps` of gestures, which allows less than the usual half second for a double click. It leaves extra/data_table, since the report is a few cards with nothing to sort.
