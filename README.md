# Drifting the Dragon Curve

Drift a tiny car along a folded strip of paper. After each lap the track unfolds a copy of itself,
backward and mirrored, and carries your tire marks along as a guide. The last lap pulls back to show
the whole dragon curve, drawn in your skids.

It's a page of HTML and SVG, written in Stet. Stet's pages are experimental, and this one has been
tried only in Chromium.

    stet run --watch    # serves it at http://127.0.0.1:8080
    stet test           # runs the tests, a few of which need Chromium
    stet prove          # proves the claims
    stet release        # writes the site to site/dist

## Playing

The car has no pedals. Hold **←** or **A** through blue corners, and **→** or **D** through red ones,
or hold either half of the screen. **P** or **Esc** pauses, and **M** mutes.

- A corner that you drift without leaving the paper is *linked*, and a chain of links makes the car
  faster. Any other corner ends the chain, and so does leaving the paper. Each lap starts a new one.
- A drift tightens or opens by itself to hold the line, so your job is the timing.
- There's a checkpoint between every two corners. A car that strays far from its stretch, or turns
  round, is put back at its last checkpoint while the clock runs.
- A run is 6, 8 or 10 laps, and lap *n* has 2ⁿ − 1 turns. Each lap begins at the same start line.
- The guide is the last lap's marks only. The mat takes no marks, so mistakes leave gaps in the dragon.
- At the end you can zoom into the dragon, or save it as an SVG file.
- The browser keeps your best time for each size. It doesn't keep a run that's under way.

## The rules that it keeps

**Each track's turns are the previous list, one new turn, and that list reversed with left and right
swapped.** This is proved for every track, and so is that it has one corner for each turn, in order.
The new turn is always a left. It's also proved that a run's track changes only after a finish, and
then by one unfolding. Where the corners lie on the table is only tested, though for every track in the
game.

**Cutting across never skips a checkpoint.** It's proved that the count of checkpoints goes up by one
when the car is driven forward between the posts of the next one, and that nothing else in a lap changes
it, including being put back. So along any route, each checkpoint that's counted was driven through, in
order. It's proved too that a lap isn't finished, and has no result, until all have been counted. The
car's position is rounded to a whole unit for this, where the paper is 72 wide.

**Where the track nearly touches itself, progress stays with the stretch being driven.** The same
proof covers this, since progress is that count. It's also proved that a lost car goes back to the start
of its own stretch. Deciding when a car is lost, and that another stretch's paper is as slow as the mat,
are only tested.

Of the guide, it's proved that the copy has the same number of skids, in reverse order and with their
sides swapped. That they land on the new half's paper is only tested.

The handling, the chain, the clock, the camera, the controls, the records and all that's drawn are only
tested. Page tests play six-lap runs by the keys, and read back the figures and the drawing. The zoom
under "Look closer" was only tried by hand. A test drives a lap with the sound on, but nobody has
listened to it.

## The code

It's all in site/src.

| Part | Files |
|-|-|
| The rules, with no vars or views | `turns`, `track`, `stretch`, `progress`, `car`, `lap`, `skids`, `game`, on `grid` and `vector` |
| Working out what to show and play | `camera`, `outlines`, `portrait`, `keepsake`, `wording`, `tune` |
| State | `play`, `controls`, `records`, `sound` |
| Views | `app`, `title`, `scene`, `scenery`, `dashboard`, `pads`, `finale` |

Of Stet's parts it uses the look, icons, dialog, shortcuts, data_table and zoomable. Steering doesn't go
through shortcuts, which reports presses and not how long a key is held. The camera during a run doesn't
use zoomable, since the game moves it and not the player.
