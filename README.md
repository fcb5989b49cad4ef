# Drifting the Dragon Curve

Drift a tiny car along a folded strip of paper. After each lap the track unfolds a copy of itself,
backward and mirrored, and carries your tire marks along as a guide. The last lap pulls back to show
the whole dragon curve, drawn in your skids.

It's a page of HTML and SVG, written in Stet. Stet's pages are experimental, and this one has been
tried only in Chromium.

    stet run --watch    # serves it at http://127.0.0.1:8080
    stet test           # runs the tests, a few of which need Chromium
    stet test --scripts # also runs site/test, which needs Chromium and Python
    stet prove          # proves the claims
    stet release        # writes the site to site/dist

## Playing

The car has no pedals. Hold **←** or **A** through blue corners, and **→** or **D** through red ones,
or hold either half of the screen. **P** or **Esc** pauses and resumes, and **M** mutes. A key that's down
goes on steering after a pause, but a finger or the mouse has to be pressed again.

A and D go by place, so on a French keyboard they're Q and D. P and M go by name, with or without Caps Lock,
so they do nothing on a Russian one. The arrows and Esc work on all.

- A corner that you drift without leaving the paper is *linked*, and a chain of links makes the car
  faster. Any other corner ends the chain, and so does leaving the paper. Each lap starts a new one.
- A drift tightens or opens by itself to hold the line, so your job is the timing.
- There's a checkpoint between every two corners. A car that strays far from its stretch, or turns
  round, is lost. It's put "Back on the paper": on the center line, as near as it can be to where it was
  lost, and facing the way that the track runs there. It stands for 0.9 seconds while the clock runs, and
  then starts from rest. No mark joins the two places.
- That spot is always on the stretch that it was driving, even if other paper is nearer. A car that went
  past its next checkpoint outside the posts is put one unit short of it, and still has to drive through.
- No banner covers the car while it stands after a put-back, or in the last 0.4 seconds before a lap starts, in any
  window from 320 by 568 up, either way round. Nor does one cover a gauge, a button or a pace note. So "Back on the
  paper" is at the left, under the gauges.
- Since a lost car keeps its ground, even one that's never steered gets to the finish in the end.
- A run is 6, 8 or 10 laps, and lap *n* has 2ⁿ − 1 turns. Each lap begins at the same start line.
- With the browser's forced colors, the chosen size and the pad that's steering are filled with its highlight color.
- The guide is the last lap's marks only. The mat takes no marks, so mistakes leave gaps in the dragon.
  A mark needs both rear tires on the paper, so even a linked corner can have a gap where the tail hung
  out. The edges of the finish straight take none either, since unfolding rounds them off.
- At the end each part of the dragon has the color of the lap that added it. You can zoom into it, or save
  it as an SVG file.
- The browser keeps your best time for each size. It doesn't keep a run that's under way.
- "Give up this run", in the pause menu, asks first, and only "Give up" ends the run. "Go back", Esc, P or a press
  outside the question brings the pause menu again.
- Mute stays in its place during a pause, and works as M does, leaving the menu or the question up. Any other press
  outside the pause menu resumes.
- Pause, Mute and the buttons of the pause menu and the question each count a tap once, whatever other fingers are
  down. A tap never steers, and a finger that was steering presses nothing as it's lifted. A tap outside the menu or
  the question counts only if it's the one finger down, so that a thumb can wait there.
- From the start of a run until its results come up, the browser asks before a reload, closing the tab or
  going back. If you stay, the run is paused where it was. The final pull-back can't be paused, so it goes
  on. Some phone browsers never ask, and there the run is lost.
- Once you've finished a run, "Your last dragon" on the title screen brings back its results, just as they
  were. Only finishing another run, of any size, replaces it, and looking at it enters no best time. It lasts
  until the page is closed or reloaded, and nothing asks before that, so save one that you want to keep.

## Racing your best

A run that sets the best time for its size leaves a ghost, which the browser keeps. A tie changes nothing.

- In later runs of that size, a pale car drives each lap as your best run did, by your lap's clock and to
  within 4 units. It starts every lap with you, is put back where that run was, and waits at the finish if
  it gets there first. If you do, it stops where it is. It's gone while the track unfolds, and from the final
  pull-back on.
- "to best" is your whole run's time minus the best run's, at the last checkpoint that you passed. The banner
  after a lap, and "To best" in the results, compare that lap alone. A gap is cut toward zero to a tenth, and
  is green when you're ahead and red when you're behind.
- A run races the best as it stood at its start, and its results keep that comparison, in "Your last dragon"
  too. Whether it's a new best, and so the words under its time, go by the best as it stands at its finish,
  which another tab may have changed.
- **A best that took over an hour, or whose ghost the browser has no room for, keeps its time alone.** The
  ghost of the time that it beat is never raced again.
- A best from when a lost car went back to its last checkpoint still stands, and its ghost still jumps there.
- A best time from before there were ghosts has none until it's beaten. A stored ghost that can't be read, or
  doesn't fit its size or its time, is ignored. With no ghost there's no gauge or column.

## The rules that it keeps

The proofs are about the game's rules, and about each of the page's actions by itself. They don't rule out a panic.
That the page calls them at the right moment, with the right keys and time, is only tested. So are the handling, the
camera, the best times and all that's drawn or written.

**Each track's turns are the previous list, one new turn, and that list reversed with left and right swapped.**
This is proved for every track, and the new turn is always a left. It's proved too that the checkpoints lie where
the turns put them, and that unfolding leaves the old ones in place and swings a copy of them round the tip. The
curve between checkpoints, and that the paper never touches itself, are only tested.

**Cutting across never skips a checkpoint. Where the track nearly touches itself, progress stays with the stretch
being driven.** It's proved that a lap counts exactly the checkpoints that the car has driven through, in order,
forward and between the posts, and isn't finished until it has them all. For this the car's position is rounded to
a whole unit, where the paper is 72 wide. When a car is lost, that another stretch's paper counts as mat, and that
no other paper runs between a checkpoint's posts are only tested.

**A car that's put back is on the paper, faces forward, and can be driven on.** That much is only tested, and so is
that its spot is the nearest. It's proved that the spot depends only on its own stretch and where it was lost, that
being put back gains it no checkpoint or link, and that it stands still for its 0.9 seconds while the clock runs.

**Linking drifts keeps up speed.** It's proved that a corner is linked exactly when the car drifted at least 40% of
it, the corner's own way, without leaving the paper. A link adds one to the chain. Any other corner ends it, as does
leaving the paper, and each lap starts from none. Top speed is proved to rise with each link, and to be lowest on the
mat. What counts as a drift or as on the paper, and how the car gets up to speed, are only tested.

**The guide is the last lap's marks, reversed.** It's proved that it has all of them, last first, with left and right
swapped, and swung round the same crease as the track. That they then lie on the new half's paper is only tested.

**The mat takes no marks.** It's proved that a mark is left only where the game finds paper under both rear tires,
and is never rubbed out during a lap. Finding the paper is only tested, and so is that a drift on it leaves a mark.

**Nothing that you've won in a run is taken back.** This is proved of laps, results and checkpoints. It's proved too
that the track unfolds once after each lap but the last, and at no other time, that the car moves and its clock runs
only while a lap is being driven, and that each result has its own lap's turns, links and time. Adding the laps up is
only tested.

**Pausing costs nothing of your run.** It's proved that any run can be paused until its pull-back, and that neither
pausing nor resuming changes it. That nothing moves during a pause, and that the browser's question before you leave
pauses the run, are only tested.

**A run that's under way is given up only when you've been asked, and have said so.** It's proved that going back to
the title screen does nothing unless the question is up or the run is over, and that asking and going back don't
change the run. The compiler checks that only the question and the results leave a run, and that only the title screen
and the results put another in its place. That neither of those shows during a run, which answer does what, and that
a double tap can't reach "Give up" are only tested.

**Muting never pauses, resumes or steers a run.** This is only tested, on each screen of a run, by click, tap and key.

**Nothing that the game drove is given to you as yours.** The compiler checks that only the title screen's code
steers by itself, and that it never enters a best time or keeps a dragon. It's proved that starting gives a fresh
run, and that pausing or resuming never hands you the title screen's. That nothing else does is only tested.

**The last dragon comes back just as you drew it.** It's proved that keeping a finished run, and bringing it back,
change neither it nor the ghost that it raced. That every finish is kept until the next, and then looks and saves the
same, is only tested, on Hatchlings.

**The ghost is the run that set your best time.** This is mostly only tested: that a new best replaces the ghost and
a slower run doesn't, that each run races the current one, and that it drives as that run did. It's proved only that
a stored ghost is refused unless it has all of its size's laps, and they add up to exactly the best time. A browser
has no lock on its storage, so two tabs that finish within a few milliseconds may lose one's time or ghost.

**Racing it changes nothing of your run.** It's proved that a run starts the same with a ghost or without, and that
each frame of the game depends only on the run so far, the steering and the time.

**The gap compares the same checkpoint of the same lap.** It's proved that your time at each checkpoint is taken as
you pass it and never changed, and that "to best" sets it against the ghost's time at that same checkpoint. Each
lap's own gap is only tested.

The tests check the geometry against a plain model of the paper, and the put-backs, marks and ghosts with generated
driving. They try two tabs, a full browser, damaged ghosts and a ghost from an older page, and check that a Hatchling
that's never lost still has the results and the saved file that it always had. Page tests play six-lap runs by the
keys, and read back the figures and the drawing. In Chromium they use "Look closer", answer the browser's real
question before leaving, finish all three sizes and race the Elder's ghost to its end. They also tap a run's buttons
with a thumb down, check each kind of banner in 71 windows against wherever generated driving leaves a car standing,
and read the pixels under forced colors. The touch and the forced colors are Chromium's emulation, and not a real phone
or Windows. A test drives a lap with the sound on, but nobody has listened to it.

## The code

It's all in site/src, apart from four test scripts in site/test.

| Part | Files |
|-|-|
| The rules, with no vars or views | `turns`, `track`, `stretch`, `progress`, `car`, `lap`, `skids`, `recording`, `game`, `ghost`, on `grid` and `vector` |
| Working out what to show and play | `camera`, `outlines`, `portrait`, `keepsake`, `wording`, `tune` |
| State | `play`, `controls`, `records`, `sound` |
| Views | `app`, `title`, `scene`, `scenery`, `dashboard`, `gap`, `pads`, `tap_button`, `finale` |
| Lemmas | `proofs/track` |
| Helpers for tests | `driver`, which plays the page, and `surveyor`, the plain model of the paper |

Of Stet's parts it uses the look, icons, dialog, shortcuts, data_table, zoomable and the router's question
before leaving. Steering doesn't go through shortcuts, which reports presses and not how long a key is held.
The camera during a run doesn't use zoomable, since the game moves it and not the player.
The question before giving up is a plain dialog and not `dialog.confirm`, which has no place for Mute, P or a second
finger's tap.
