# Where the Meteors Begin

A game in a web page. Several meteor showers overlap tonight, along with strays that belong to none. You have one narrow camera and eight hours to find where each shower begins.

1. **Aim** the camera's ring, and expose an hour. Each streak that it catches is extended backward across the sky, and colored by its speed.
2. **Gather** tracks where those of one color cross, or **Pick** them one by one. The chart of speeds narrows the sky to one band. Each group is fitted to a source as you go.
3. At dawn, **Mark** each group's source and its busiest hour. Then develop the night, to get your score and every meteor that fell in one picture, which you can save.

It works with a mouse, fingers or the keyboard, and `?` lists the keys. The game is kept in the browser. A night is made from its number and its sky (Quiet, Busy or Storm), so a friend can play the same one. The constellations are the real ones, roughly placed and seen from 50° north. The showers and the faint stars are made up.

It's written in Stet, whose pages are experimental, and has been tried only in Chromium. It needs Node 22.15 or later, and its page tests need Chromium.

    stet run --watch    # serves it at http://127.0.0.1:8080
    stet test           # runs the tests
    stet prove          # proves the claims
    stet release        # writes the site to site/dist

## The rules that it keeps

A proof here is about calls that return. It doesn't show that the code never panics.

**Every meteor belongs to exactly one shower, or is a stray.**
- Proved: in every night, each meteor is a stray or names one of that night's showers. In your notebook, a streak is listed in just one group, or as loose. Moving some streaks moves no others, and Gather offers none that's in a group or outside the chosen speeds.
- Only tested: that a shower's meteors share its speed, and that its busiest hour really is its busiest.

**Streaks are extended along great circles, so the sky's turning never moves a source among the stars.** Everything is kept in the stars' own coordinates. It's the horizon that turns, and the fitting tool is never told the time.
- Proved: whatever the hour, both ends of a shower's meteor are on one great circle with that shower's source. Every point that's worked out along a track is on that track's great circle. Both allow 10⁻¹² for rounding.
- Only tested: that meteors fly away from their source and not toward it, that the camera's small errors stay within their bounds, and that streaks, tracks and sources are drawn in the right places as the sky turns.

**The fitting tool warns when nearly parallel tracks leave the source uncertain.** It says "Nearly parallel tracks" in two cases: when every two tracks cross at under 20°, and when they cross more steeply but leave a long, thin doubt, unless there's an odd track (see below). A doubt is long and thin if it reaches over 4° each way, and is over 2.5 times as long as it's wide. So two good tracks get the warning until they cross at about 44°. With three or more, the doubt is worked out without the one that matters most, so one crossing track doesn't lift the warning from a bundle. Only a bundle of more than 20 can be enough to pin the source without that track.
- Proved: two or more tracks that are all nearly parallel to each other always get the warning. A fit is called firm only if it has at least three tracks, each leads back to within 5° of the source, and the tool's own estimate of its error is 4° or less.
- Only tested: that two tracks count as nearly parallel when they cross at under 20°, the warning for a long, thin doubt, the test of whether a track leads back to a place, the fitted place and its error, that one crossing track doesn't lift the warning, and that good tracks do get a firm fit. On 30 nights, every firm fit of a rightly sorted shower was within 4° of the truth.

**One wrong track in a good group is singled out.** A track is the *odd one* if its group's fit isn't firm, the fit would be firm without it, and it doesn't lead back to within 5° of that firm fit's source. The tool then says "These tracks don't all meet", and that track is the only misfit for its direction. If several tracks could be the odd one, it's the one whose great circle passes farthest from the others' source, or in a tie the earliest. Meanwhile the tool shows the others' fit, and Gather keeps a second shower out of the group, as it does for a firm one.
- Proved: whenever a group has such a track, the verdict is that the tracks don't all meet, and never that they're nearly parallel. Exactly one track fails to lead back to the place that's shown, and it's one that could be the odd one.
- Only tested: the choice among several, which place is shown, where Gather puts its tracks, and that the page gives this verdict and offers that track to drop.
- Its limits: with two or more wrong tracks, the tool may blame good ones, or call the tracks nearly parallel. It can't tell a stray from a shower's own meteor if the stray leads to within 5° of the source, or misses by no more than another track that could be the odd one. A streak is also a misfit if it's over 5 km/s from the group's median speed, and a stray counts toward that median.

**A game is fair.**
- Proved: an exposed hour's aim can't be changed, a game can't be developed before its eighth hour, and its notebook can't be changed afterward. When marks are paired with showers, none of either is used twice. A score is from 0 to 100.
- Only tested: which meteors the camera catches, the points themselves, and all that the page shows and does. Nothing stops you from starting a night again once you've seen its answers.

Each shower is worth 100 points, and the score is their average. A mark within 1.5° of the source gets 50, less 5 for each degree beyond, and one that's over 15° away finds nothing. The right hour gets 25, and one next to it 10. The last 25 go by the streaks that were rightly grouped, out of those that were in the group or should have been.

## The code

All of it is in site/src.

| Folder | What's in it |
|-|-|
| rules/ | The geometry, the night, the camera, the fit, the notebook and the score, as plain functions. All the claims are here |
| sky/ | The star atlas, and the lens that maps the sky to the canvas |
| paint/ | Functions that paint a scene on a 2D canvas |
| state/ | The page's vars, and what changes them |
| views/ | The markup and its styles |

The page tests are beside app.stet. Any change to the random draws in rules/night.stet changes what each night's number means, and so spoils games that are saved.

Of Stet's parts, it uses the look, icons, dialogs, toasts, tabs, tooltips, shortcuts, the range slider, undo and gestures. It takes the zoom rules and buttons from extra/zoomable, but leaves its `Zoomable` frame, since the sky has to be painted afresh to stay sharp, and a drag has to be able to carry the camera. It leaves extra/data_table, since the report is a few cards with nothing to sort.
