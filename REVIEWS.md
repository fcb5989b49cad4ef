# Reviews

## 2027-01-09, at 944e140

**No bug found.**

Tried on the built page in Chromium: real keys, mouse and touch across pauses; a whole Elder, saved and looked at
closer; Hatchlings and an Elder that are never steered; beating a best, giving up a run and bringing the last dragon
back; storage that's blocked, full, or cleared during a run; and windows from 320x568 to 1920x950. Tried on the
rules: 120 Hatchlings with random steering, at 24 to 360 uneven frames a second. All finished. Each of their 5,323
put-backs was on the paper, with no chain and no link for its corner. The last lap's marks and guide were on the
paper, and every ghost read back and kept within a unit of its car. Not tried: two tabs that finish at the same
instant, sound, a real phone, or any other browser.

For the owner to decide, likeliest to hurt first:

1. **"Back on the paper" can hide the car that it's about.** Start a Hatchling in a laptop's window of 1366x650, and
   don't steer. The banner covers a third of the car as it's put back, and nine tenths by the time it starts, so
   it's hard to see which way it faces. At 320x568 it covers all of it for the whole wait. Of that run's 143
   put-backs, the car starts more than half covered in 16 at 1366x650, 5 at 390x664, 40 at 320x568, and none at
   1920x950 or 844x390. At 320x568, "Get ready" also covers the car at the start of laps 3, 4 and 5.
2. **A run that's left alone replaces the last dragon with an empty one.** Finish a Hatchling, press "Drive again"
   and leave the window in front. It finishes by itself in 6:32.2, and "Your last dragon" then has no skids at all.
   With no best yet, such a run sets one. README.md allows both.
3. **A reload on the results loses the dragon, and doesn't ask,** as README.md says. For an Elder that's over 20
   minutes of driving, and it's guarded only until the moment that there's a picture to save.
4. **A best of over an hour has no ghost, and the page doesn't say why.** An Elder of 106:24.7 showed "your time",
   and the next run had no ghost or gauge. Only README.md explains it.
5. **On a phone, Pause ignores a tap while another finger is steering.** This was with Chromium's emulated touch.

## 2027-01-09, again, at cd919bc

**No bug found.**

Tried on the built page in Chromium, where the last review didn't look: the sound's level through a pause, a mute and
a hidden tab; two windows that finish together; leaving a run and coming back by Back; the keyboard alone; the mouse
let go over a button or outside the window; reduced motion and forced colors; and starting a run just as the title
screen's own one ends. All ten tracks as drawn match the paperfolding formula. At six window sizes, the car was never
off the screen or under a gauge or a pace note while it was driven. Samples of an Elder's laps 7 to 10 ran at 60
frames a second, and the slowest frame of its pull-back took 83 ms. A sloppy Elder of 38:27.3, driven again after a
reload, kept within a unit of its ghost, with a gap of 0.0 throughout. Not tried: listening, a screen reader, a real
phone, or any other browser.

For the owner to decide, likeliest to hurt first:

1. **One slipped tap ends a run, and nothing asks.** "Give up this run" is 12 pixels under "Keep driving". At 390x664,
   one tap on it at checkpoint 900 of an Elder's last lap threw away 19:53.8 of driving. A reload there would ask.
2. **Mute, pressed during a pause, resumes the run and doesn't mute.** The button still shows behind the menu, but a
   click or a tap on it counts as one outside the menu. The car sets off again. M does mute there.
3. **With forced colors, as in Windows' high contrast, the title screen doesn't show which size is chosen.** The three
   look the same, so a player can start 8 or 10 laps while meaning to drive 6.
4. **Unmuting in one tab leaves another's run silent, though its button says that the sound is on.** Open the page
   muted, start a run and pause. Unmute in a second tab, go back, and keep driving: there's no sound.
5. **The number pad's arrows don't steer,** with Num Lock off. README.md says only that the arrows work.
6. **Two windows that finish together can keep the slower time,** as README.md warns. With finishes of 1:28.3 and
   1:31.7 within 4 ms, 3 tries of 10 kept 1:31.7. From 5 ms apart, all 6 kept 1:28.3. That took a script, and a player
   is unlikely to manage it, since looking away pauses a run.
