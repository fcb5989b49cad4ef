# Drifting the Dragon Curve

Drift a tiny car along a folded strip of paper. After each lap the track unfolds a copy of itself,
backward and mirrored, and carries your tire marks along as a guide. The last lap pulls back to show
the whole dragon curve, drawn in your skids.

It's a page of HTML and SVG, written in Stet. Stet's pages are experimental, and this one has been
tried only in Chromium.

    stet run --watch    # serves it at http://127.0.0.1:8080
    stet test           # runs the tests, a few of which need Chromium
    stet test --scripts # also runs site/test, which needs Chromium and Python
    stet prove          # proves the claims
    stet release        # writes the site to site/dist

## Playing

The car has no pedals. Hold **←** or **A** through blue corners, and **→** or **D** through red ones,
or hold either half of the screen. **P** or **Esc** pauses and resumes, and **M** mutes. A key that's down
goes on steering after a pause, but a finger or the mouse has to be pressed again.

A and D go by place, so on a French keyboard they're Q and D. P and M go by name, with or without Caps Lock,
so they do nothing on a Russian one. The arrows and Esc work on all.

- A corner that you drift without leaving the paper is *linked*, and a chain of links makes the car
  faster. Any other corner ends the chain, and so does leaving the paper. Each lap starts a new one.
- A drift tightens or opens by itself to hold the line, so your job is the timing.
- There's a checkpoint between every two corners. A car that strays far from its stretch, or turns
  round, is lost. It's put "Back on the paper": on the center line, as near as it can be to where it was
  lost, and facing the way that the track runs there. It stands for 0.9 seconds while the clock runs, and
  then starts from rest. No mark joins the two places.
- That spot is always on the stretch that it was driving, even if other paper is nearer. A car that went
  past its next checkpoint outside the posts is put one unit short of it, and still has to drive through.
- Since a lost car keeps its ground, even one that's never steered gets to the finish in the end.
- A run is 6, 8 or 10 laps, and lap *n* has 2ⁿ − 1 turns. Each lap begins at the same start line.
- The guide is the last lap's marks only. The mat takes no marks, so mistakes leave gaps in the dragon.
  A mark needs both rear tires on the paper, so even a linked corner can have a gap where the tail hung
  out. The edges of the finish straight take none either, since unfolding rounds them off.
- At the end each part of the dragon has the color of the lap that added it. You can zoom into it, or save
  it as an SVG file.
- The browser keeps your best time for each size. It doesn't keep a run that's under way.
- From the start of a run until its results come up, the browser asks before a reload, closing the tab or
  going back. If you stay, the run is paused where it was. The final pull-back can't be paused, so it goes
  on. Some phone browsers never ask, and there the run is lost.
- Once you've finished a run, "Your last dragon" on the title screen brings back its results, just as they
  were. Only finishing another run, of any size, replaces it, and looking at it enters no best time. It lasts
  until the page is closed or reloaded, and nothing asks before that, so save one that you want to keep.

## Racing your best

A run that sets the best time for its size leaves a ghost, which the browser keeps. A tie changes nothing.

- In later runs of that size, a pale car drives each lap as your best run did, by your lap's clock and to
  within 4 units. It starts every lap with you, is put back where that run was, and waits at the finish if
  it gets there first. If you do, it stops where it is. It's gone while the track unfolds, and from the final
  pull-back on.
- "to best" is your whole run's time minus the best run's, at the last checkpoint that you passed. The banner
  after a lap, and "To best" in the results, compare that lap alone. A gap is cut toward zero to a tenth, and
  is green when you're ahead and red when you're behind.
- A run races the best as it stood at its start, and its results keep that comparison, in "Your last dragon"
  too. Whether it's a new best, and so the words under its time, go by the best as it stands at its finish,
  which another tab may have changed.
- **A best that took over an hour, or whose ghost the browser has no room for, keeps its time alone.** The
  ghost of the time that it beat is never raced again.
- A best from when a lost car went back to its last checkpoint still stands, and its ghost still jumps there.
- A best time from before there were ghosts has none until it's beaten. A stored ghost that can't be read, or
  doesn't fit its size or its time, is ignored. With no ghost there's no gauge or column.

## The rules that it keeps

**Each track's turns are the previous list, one new turn, and that list reversed with left and right
swapped.** This is proved for every track. The new turn is always a left. It's proved too that the
checkpoints lie where the turns put them: each stretch starts where the last ended, and bends the way that
its turn says. On unfolding, the old half's checkpoints stay put, and the new half's are the same ones
swung round the tip and met backward. The curve between two checkpoints is only tested, and so is that the
paper never touches itself, both on the largest track.

**Cutting across never skips a checkpoint.** It's proved of every lap that its count is the number of
checkpoints that the car's route has gone through, in order, forward and between the posts. None is
skipped and none is overlooked. The route has every move that the car makes, apart from being put back,
which counts for nothing. The car's position is rounded to a whole unit for this, where the paper is 72
wide. It's proved too that a lap isn't finished, and has no result, until all have been counted.

**Where the track nearly touches itself, progress stays with the stretch being driven.** The same
proof covers this, since progress is that count. Deciding when a car is lost, that another stretch's paper
counts as mat, and that no other paper runs between a checkpoint's posts are only tested.

**A car that's put back is on the paper, faces forward, and can be driven on.** It's proved that a lost car
is put at rest, that its spot is worked out from its own stretch and where it was lost alone, and that this
changes no count of checkpoints or links. That the spot is the nearest on the center line, that the car faces
along it, and that it can then pass its next checkpoint are only tested, against a plain model of the paper,
from all round every kind of stretch and with generated driving. So is that a run that's never lost has the
results and the saved file that it had before this rule, on one Hatchling, and that an older ghost is still raced.

**A run goes on as it should.** It's proved that `Game.advance`, which the page calls for each frame,
plays that time out in short, equal steps with the steering that it's given, and does nothing else. The
phases come in order, and the lap moves only while it's being driven. The track changes only after a
finish, and then by one unfolding. No lap, result or checkpoint is taken back, and each result has its own
lap's turns, links and time. That the page passes on the right keys and the right time is only tested.

**Nothing that the game drove is given to you as yours.** The compiler checks that only the title screen's
frames, and setting up its run, use the game's self-driving, and that only the player's frames enter a best
time or keep a dragon. It's proved that starting gives a fresh run, that "Your last dragon" gives the one
that was kept, and that pausing or resuming never leaves the title screen. These proofs are about each
action by itself. That each kind of frame runs only on its own screen, and that nothing else leaves the title
screen, are only tested.

**The last dragon comes back just as you drew it.** It's proved that only a run that's over is kept, that
it's kept whole, and that it's brought back unchanged, with the ghost that was kept beside it. That every finish
is kept until the next one, and that the picture, the words, the column and the saved file are then the same,
are only tested, on Hatchlings.

**The ghost is the run that set your best time.** It's proved that a ghost is stored only for a finished run
that's faster than the best that was read at its finish, and that one is raced only if it has all of its size's
laps and they add up to exactly the best time. Only the player's frames enter a best. That the stored text
reads back as the same run, and that the ghost is then within 4 units of where that car was and jumps where it
did, are only tested, with generated driving. So are two tabs, a full browser and damaged ghosts. A browser has
no lock on its storage, so two tabs that finish within a few milliseconds may lose one's time or ghost.

**Racing it changes nothing of your run.** The game's rules are never given the ghost. It's proved that a run
starts the same with one or without, and that `Game.advance` goes by the steering and the time alone. That the
page then comes to the same times and the same saved file is only tested.

**The gap compares the same checkpoint of the same lap.** It's proved that a run notes its lap's clock once for
each checkpoint, as it's passed, and never changes it, and that a lap's last note is its result. The gap is
proved to take both runs' notes by your lap and your count of checkpoints, and by nothing else. Each lap's own
gap, and how a gap is written and shown, are only tested.

**Staying on the page costs nothing of your run.** It's proved that any run can be paused until its
pull-back, and that neither pausing nor resuming changes the run. When the browser asks, that its question
pauses the run, and that nothing moves during a pause are only tested. A script answers Chromium's real
question, after a reload, going back and closing the tab.

**The clock runs while a car is put back.** It's proved that every step adds to a lap's time until the
finish, and that a car that's put back stands still until its 0.9 seconds have run down. Adding the laps
up, and writing the time, are only tested.

**Linking drifts keeps up speed.** It's proved that a corner is linked just when the car drifted at least
0.4 of it, the corner's own way, and didn't leave the paper. A link adds one to the chain, any other corner
or leaving the paper ends it, and each lap starts from none. There are never more links than corners
passed. The car's top speed is proved to rise with each link, and to be lowest on the mat. What counts as a
drift or as on the paper, and how the car gets up to that speed, are only tested.

**The guide is the last lap's marks, reversed.** It's proved that a run's guide is the copy of the lap
just driven. The skids and their prints are in reverse order with their sides swapped, and each print is
swung a quarter turn round the same crease as the track. That they then lie on the new half's paper is
only tested, with generated driving.

**The mat takes no marks.** It's proved that both tires of every print passed the track's test for paper,
and that no mark is rubbed out during a lap. The test for paper is itself only tested, against a plain
model of where the paper lies, and so is that a drift on the paper does leave a mark.

The proofs are about calls that return, so they don't rule out a panic. The handling, the camera, the
controls, the best times and all that's drawn are only tested. Page tests play six-lap runs by the keys, and
read back the figures and the drawing. One does so in Chromium, and then zooms, drags, pinches and closes
"Look closer". A script finishes all three sizes, and races the Elder's ghost to its end. A test drives a lap
with the sound on, but nobody has listened to it.

## The code

It's all in site/src, apart from two test scripts in site/test.

| Part | Files |
|-|-|
| The rules, with no vars or views | `turns`, `track`, `stretch`, `progress`, `car`, `lap`, `skids`, `recording`, `game`, `ghost`, on `grid` and `vector` |
| Working out what to show and play | `camera`, `outlines`, `portrait`, `keepsake`, `wording`, `tune` |
| State | `play`, `controls`, `records`, `sound` |
| Views | `app`, `title`, `scene`, `scenery`, `dashboard`, `gap`, `pads`, `finale` |
| Lemmas | `proofs/track` |
| Helpers for tests | `driver`, which plays the page, and `surveyor`, the plain model of the paper |

Of Stet's parts it uses the look, icons, dialog, shortcuts, data_table, zoomable and the router's question
before leaving. Steering doesn't go through shortcuts, which reports presses and not how long a key is held.
The camera during a run doesn't use zoomable, since the game moves it and not the player.
