# Drifting the Dragon Curve

This is a driving game for the browser, in which you draw a fractal with your tires. Fold a strip of paper in half
again and again, open each crease to a right angle, and you get the dragon curve. You drift a tiny car along that
strip. After each lap it unfolds a copy of itself, backward and mirrored, so the track doubles. At the end the camera
pulls back to show the whole dragon, drawn in your skids. Then you can race your best time.

## Drive your first lap

You need Stet and Node 22.15 or later. Run this in the project's folder:

    stet run --watch

1. Open http://127.0.0.1:8080, choose **Hatchling**, and press **Start driving**.
2. Hold **←**, and keep it down. The car sets off by itself and slides round the blue corner.
3. Let go at the finish. The page says "Lap 1 in 0:02.1" and "1 of 1 turn linked", and the track unfolds.
4. Lap 2 goes left, left and right. Hold **←** through the two blue corners, and change to **→** for the red one.

That's all there is to a corner: blue is left, and red is right. The car has no pedals, and a drift tightens or opens
by itself to hold the line, so your job is the timing. You can also steer with **A** and **D**, or by holding either
half of the screen. **P** or **Esc** pauses and resumes, and **M** mutes.

A *run* is a series of laps from the same start line, and lap *n* has 2ⁿ − 1 turns. You choose its size.

| Size | Laps | Turns in the last lap | Takes about |
|-|-|-|-|
| Hatchling | 6 | 63 | 2 minutes |
| Dragon | 8 | 255 | 6 minutes |
| Elder | 10 | 1,023 | 22 minutes |

## What you see

- The *paper* is the track, which is 72 units wide. The *mat* is the dark green surface that it lies on.
- A *checkpoint* is a line across the paper between every two corners. The next one has two gold *posts*. A *stretch*
  is the track from one checkpoint to the next.
- A corner that you drift without leaving the paper is *linked*, and links in a row make a *chain*.
- The *guide* is the colored copy of your last lap's tire marks, on the new half of the track.
- The *gauges*, at the top left, show your lap, time and chain. A *banner* is a message, such as "Get ready".
- The *pace notes* are the round arrows that call the corners ahead. The *pads* are the two arrows in the bottom
  corners, which light up as you steer.
- A car that strays far from its stretch, or turns round, is *lost*, and is *put back* on the paper.
- The *ghost* is a pale car that replays your best run. Your *last dragon* is the last run that you finished.

## What's proved, and what's only tested

A proof covers every input, and a test covers only those that it tries. The proofs are about the game's rules, and
about each of the page's actions by itself. They don't rule out a panic. That the page calls those actions at the right
moment, with the right keys and time, is only tested. So are the handling, the camera, the best times, the sound and
all that's drawn or written.

| Subject | Proved | Only tested |
|-|-|-|
| The track | Its turns are the previous list, a new left, and that list reversed with left and right swapped. The checkpoints lie where the turns put them. Unfolding keeps the old ones, and swings a copy round the tip. | The curve runs from each checkpoint to the next, and the paper never touches itself. |
| Cutting across | A lap counts exactly the checkpoints that the car drives through, in order, forward and between the posts. It isn't finished until it has them all. For this, the car's position is rounded to a whole unit. | A car that strays is lost. Another stretch's paper counts as mat, and none runs between a checkpoint's posts. |
| Being put back | The spot depends only on the car's own stretch and where it was lost. The car gains no checkpoint or link, and stands for 0.9 seconds while the clock runs. | The spot is the nearest, and is on the paper. The car faces forward, and can be driven on. |
| Links | A corner is linked exactly when the car drifts at least 40% of it, the corner's own way, without leaving the paper. The chain grows and ends as the rules below say. Top speed rises with each link, and is lowest on the mat. | The game tells what's a drift and what's on the paper, and the car gets up to speed. |
| Marks | A mark is left only where the game finds paper under both rear tires, and is never rubbed out during a lap. | The game finds the paper correctly, and a drift on it leaves a mark. |
| The guide | It has all of the last lap's marks, last first, with left and right swapped, swung round the same crease as the track. | They then lie on the new half's paper. |
| Laps | No lap, result or checkpoint is taken back. The track unfolds once after each lap but the last, and at no other time. The car moves and its clock runs only while a lap is driven. Each result has its own lap's turns, links and time. | The laps add up to the run's time. |
| Pausing and muting | Any run can be paused until its pull-back, and neither pausing nor resuming changes it. | Nothing moves during a pause, and the browser's question before you leave pauses the run. Muting never pauses, resumes or steers. |
| Giving up | You go back to the title screen only if the run is over, or the question "Give up this run?" is up. Asking and going back don't change the run. Only the question and the results leave a run, and only the title screen and the results put another in its place.† | The title screen and the results never show during a run. Each answer does what it says, and a double tap can't reach "Give up". |
| The title screen's run | Starting gives a fresh run, and pausing or resuming never hands you the title screen's. Only that screen's code steers by itself, and it never enters a best time or keeps a dragon.† | Nothing else hands you its run. |
| The last dragon | Keeping a finished run, and bringing it back, change neither it, the ghost that it raced nor the time that it had to beat. | Every finish is kept until the next, and then looks and saves the same. This is tried on Hatchlings. |
| The ghost | A stored ghost is refused unless it has all of its size's laps, and they add up to exactly the best time. A run starts the same with a ghost or without, and each frame depends only on the run so far, the steering and the time. | A new best replaces the ghost, and a slower run doesn't. Each run races the current one, which drives as the best run did. |
| The gap | Your time at a checkpoint is taken as you pass it, and never changed. "to best" sets it against the ghost's at the same checkpoint of the same lap. | Each lap's own gap is right. |

† The compiler checks this sentence, from which code calls which.

## The rules

### Driving

- Each link adds one to the chain, and makes the car faster. Any other corner ends the chain, and so does leaving the
  paper. Each lap starts a new one.
- Checkpoints count only in order, so cutting across never skips one. Where the track nearly touches itself, progress
  stays with the stretch that's being driven.
- A lost car is put back on its own stretch's center line, as near as it can be to where it was lost, and facing along
  the track. If it went past its checkpoint outside the posts, it's put one unit short, and still has to drive through.
  It stands for 0.9 seconds while the clock runs, and then starts from rest.
- A mark needs both rear tires on the paper, so mistakes leave gaps in the dragon, and even a linked corner can have one
  where the tail hung out. No mark joins the two ends of a put-back. The edges of the finish straight take none either,
  since unfolding rounds them off. The guide has only the last lap's marks.

### Pausing and leaving

- A key that's down goes on steering after a pause, but a finger or the mouse has to be pressed again. Only the mouse's
  main button steers.
- Going to another tab or window pauses the run, and lets go of the keys.
- Mute stays in its place during a pause, and like M it leaves the menu or the question up. Any other press outside the
  pause menu resumes.
- "Give up this run", in the pause menu, asks first, and only "Give up" ends the run. "Go back", Esc, P or a press
  outside the question brings the menu again.
- From the start of a run until its results come up, the browser asks before you reload, close the tab or go back. If
  you stay, the run is paused where it was. The final pull-back can't be paused, so it goes on.

### Touch and the screen

- Pause, Mute and the buttons of the pause menu and the question each count a tap once, whatever other fingers are down.
  A tap never steers, and a finger that was steering presses nothing as it's lifted. A tap outside the menu or the
  question counts only if it's the one finger down, so that a thumb can wait there.
- In any window from 320 by 568 up, either way round, no banner covers a gauge, a button or a pace note. Nor does one
  cover the car while it stands after a put-back, or in the last 0.4 seconds before a lap starts. "Back on the paper" is
  at the left, under the gauges.
- With the browser's forced colors, the chosen size and the pad that's steering are filled with its highlight color.
  With reduced motion, the run behind the title screen stands still.

### Your dragon

- In the results, each part of the dragon has the color of the lap that added it. You can zoom into it, or save it as an
  SVG file.
- "Your last dragon", on the title screen, brings back its results just as they were. Only finishing another run, of
  any size, replaces it, and looking at it enters no best time.

### Racing your best

- The browser keeps your best time for each size, and that run's ghost. A tie changes nothing.
- In later runs of that size, the ghost drives each lap as your best run did, by your lap's clock and to within 4
  units. It starts every lap with you, is put back where that run was, and waits at the finish if it gets there first.
  If you do, it stops where it is. It's gone while the track unfolds, and from the final pull-back on.
- The gauge "to best" is your whole run's time minus the best run's, at the last checkpoint that you passed. The banner
  after a lap, and "To best" in the results, compare that lap alone. A gap is cut toward zero to a tenth, and is green
  when you're ahead and red when you're behind. With no ghost there's no gauge or column.
- A run races the best as it stood at its start, and its results keep that comparison. Whether it's a new best goes by
  the best as it stands at its finish, which another tab may have changed.
- A stored ghost that can't be read, or doesn't fit its size or its time, is ignored. A best from an older version of
  the page counts as it was driven, and if it has no ghost, there's none until it's beaten.

## Limits

- The browser doesn't keep a run that's under way. Some phone browsers never ask before you leave, and there it's lost.
- Closing or reloading the page loses the last dragon, even while its results are up, and nothing asks first. Save one
  that you want to keep.
- A lost car keeps its ground, so even a run that's left alone finishes in the end. It then replaces the last dragon
  with one that has no skids, and sets the best time if there was none.
- A best that took over an hour, or whose ghost the browser has no room for, keeps its time alone, and the page doesn't
  say why. The ghost of the time that it beat is never raced again.
- A browser has no lock on its storage, so two tabs that finish within a few milliseconds may lose one's time or ghost.
- If you start a run muted and unmute in another tab, the run can stay silent, though its button says that the sound is
  on. Pressing Mute twice brings the sound.
- A and D go by place, so on a French keyboard they're Q and D. P and M go by name, with or without Caps Lock, so they do
  nothing on a Russian one. The arrow keys and Esc work on all, but the number pad's arrows don't steer.
- "Get ready" can cover the car until the last 0.4 seconds before the lap.
- Stet's pages are experimental, and this one has been tried only in Chromium, with its emulation of touch and forced
  colors. Nobody has tried a real phone or a screen reader, or listened to the sound.

## The code

It's a page of HTML and SVG, written in Stet.

    stet test           # runs the tests, a few of which need Chromium
    stet test --scripts # also runs site/test, which needs Chromium and Python
    stet prove          # proves the claims
    stet release        # writes the site to site/dist

These files are in site/src. A view's own styles are beside it, and the shared ones are in site/style.css.

| Part | Files |
|-|-|
| The rules, with no vars or views | `turns`, `track`, `stretch`, `progress`, `car`, `lap`, `skids`, `recording`, `game`, `ghost`, `run`, on `grid` and `vector` |
| Working out what to show and play | `camera`, `outlines`, `portrait`, `keepsake`, `wording`, `tune` |
| State | `play`, `controls`, `keys`, `records`, `sound` |
| Views | `app`, `title`, `scene`, `scenery`, `dashboard`, `banner`, `gap`, `pads`, `corner_buttons`, `tap_button`, `pause`, `finale` |
| Lemmas | `proofs/track` |
| Page tests by subject | `pause`, `giving_up`, `leaving`, `put_back`, `racing`, `last_dragon` |
| Helpers for tests | `driver` plays the page, `reader` reads it, `slips` drives with generated mistakes, and `surveyor` is a plain model of the paper |

The other tests are beside the file that they test. `surveyor` and the spec functions repeat the code on purpose, so keep
them apart from it.

Seven scripts in site/test try the built page in Chromium, and each begins by saying what it checks. They share
`harness.py`, which runs the browser, and `driver.py`, which plays the game.

Of Stet's parts, the page uses the look, icons, dialog, shortcuts, data_table, zoomable and the router's question before
leaving. Steering doesn't go through shortcuts, which reports presses and not how long a key is held. The camera during
a run doesn't use zoomable, since the game moves it and not the player. The question before giving up isn't
`dialog.confirm`, which has no place for Mute, P or a second finger's tap.
