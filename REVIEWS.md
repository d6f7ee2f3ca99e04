# Reviews

The bugs below have since been fixed, and the owner has settled the questions. README.md says what
holds today.

## 2027-01-08, of 4205607

Two small bugs. I found no panic, no lost save, and no wrong score or time.

### Bugs

"The straight course" is night 1 with right held all the way out. Both bugs were seen in the built
site, in Chromium.

**1. Changing fingers turns an early dash into a flying start.**

- Input: on a touch screen, start a rematch of the straight course, with a record of 9.94 s. Drag one
  finger left as the countdown begins, and hold it. At 2.25 s, put a second finger down and drag it
  left too. At 2.75 s, lift the first, drag the second farther left, and hold it to the end.
- Right answer: "Scuttle!", 9.94 s and no new record. A dragged finger was down throughout, and
  README.md says that a dash lasts until you let go of everything. The ticket says that a flying start
  must take a dash that began in the last half second, and its case 5 is this same change with keys.
- It did: "Flying start!", and then "New record!" with 9.75 s, which was kept.

**2. The countdown's beeps ignore Mute, a pause and a restart.**

- Input: start any rematch, and within its first half second (a) click Mute, (b) press P, wait four
  seconds and carry on, or (c) press R.
- Right answer: (a) silence. (b) No beeps on the pause card, and the other two with the "2" and the
  "1", since a pause isn't part of the countdown. (c) Just the new countdown's three. A player can
  time a flying start by these beeps.
- It did, measured at the page's audio output: (a) two more beeps while muted, at 1 s and 2 s. (b) Both
  beeps on the pause card, and then none for the rest of the countdown. (c) Six beeps half a second
  apart, from the two countdowns at once.

### For the owner to decide

- **A pause lets go of the mouse and the finger,** as README.md says. So a well-timed press of the
  mouse, held through P and P, gets no flying start, and the beetle trots all the way with the button
  down: 21.77 s, where a key takes 9.75 s. A finger that has dashed since the countdown began gets one,
  if it's held through a late pause and dragged on. Should both carry through a pause, as a key does?
- **Esc on the end card goes straight to the title.** It's also the pause key. It threw away a course
  that wasn't kept yet, and its 9.75 s, without asking. The card ignores P and R. Should it ignore Esc?
- **An album that can't be read starts again from night 1,** as README.md says, and the player isn't
  told. One bad score is enough. The kept courses stay. Should the title say what has happened?
- **On a Russian keyboard layout, the P key doesn't pause,** since shortcuts go by their letters. Esc
  does. Should P and R go by their places where a layout has no such letters?
- **The pause card opens scrolled down in the smallest windows,** with its heading cut off or out of
  sight: 320 by 568, 568 by 320 and 667 by 310. It fits at 667 by 375. How small a phone has to fit?

### What I tried

- 900 randomly steered nights, 150 of each, through the rules. In all 897 that reached the beetles, the
  flying start agreed with a model of my own, the packed course and its ghost repeated the race, and
  every hat and pram stopped on the floor. Letting go got home whenever the rule said that it would,
  sampled every 7.5 s. No trail went through the glass or a bed. None of these races was lost.
- In Chromium: flying starts by key, mouse and finger, and one while muted. A button released over
  Pause or over the pause card's backdrop, a right click, and Esc pressed again and again.
- Two tabs that lay a first course together, replace each other's and race the same one. Storage that's
  full, full and then freed, blocked, or cleared from another tab, and three spoiled albums.
- Six zigzag courses, which gave the same race when read from storage in another tab. A 166 m course
  on night 6, laid with a mouse at 60 frames a second, which took 0.14 s to lay again after a reload.
- Pictures of the title, the countdown and the cards at phones' sizes.

Not tried: a real phone, another browser, an older build in a second tab, or listening by ear.

## 2027-01-08, a second look, of dfa5951

The code is the same as above, so that review's bugs and questions still stand. This one looked where
it didn't, and found two more bugs. I found no panic, and no score or time that was worked out wrongly.

### Bugs

Both were seen in the built site, in Chromium.

**1. After the browser's graphics restart, the picture stays broken until a reload.**

- Input: in a browser that draws its canvas on the GPU, start a rematch of the straight course, and
  pause a few seconds into the race. Have the GPU process restart, as it does when a driver resets,
  and then press R. I used the DevTools command `Browser.crashGpuProcess`, with `--use-angle=swiftshader
  --enable-unsafe-swiftshader --ignore-gpu-blocklist --enable-gpu-rasterization --enable-gpu --use-gl=angle`.
- Right answer: the usual picture, since the browser gives the canvas back. It sends `contextlost` and
  then `contextrestored`, and the game goes on running.
- It did: the floor was black, and the compost, the arrows and the player's own beetle were invisible.
  What was still drawn smeared across the screen. On the way out, the same thing took away the stink's
  face. R and "All nights" didn't mend it, and nothing told the player to reload. A reload did mend
  it, with the bests and the kept course intact, but it ends a night or a course that isn't kept.

**2. With both a mouse and a touch screen, one cancels the other's dash.**

- Input: start a rematch of the straight course, with a record of 9.94 s, and dash left from the
  countdown's beginning to the end, without letting go. (a) Dash with a dragged finger, held still, and
  a second into the race move the mouse, with no button down. (b) Dash with the mouse button, and a
  second into the race tap the screen. (c) Dash with a finger, move the mouse 2.75 s into the countdown,
  and drag the finger farther left.
- Right answer: "Scuttle!" and 9.94 s each time, as (a) and (c) give when the mouse is left alone.
  README.md says that a dash lasts until you let go of everything, and the ticket that a flying start
  takes a dash that began in the last half second.
- It did: in (a) and (b) the beetle trotted the rest of the way, with the finger or the button still
  down, and took 20.86 s. In (c) it said "Flying start!", and then "New record!" with 9.75 s. That's the
  outcome of the last review's first bug, but it takes only one finger.

### For the owner to decide

- **One stray tap can replace a kept course.** "Keep this course" is as wide as the card on an upright
  phone, and works as soon as the card appears, when a player may still be pressing to dash. A tap at
  once replaced a record of 9.94 s and its ghost with a trot's 21.77 s. Should it wait, ask, or be undone?
- **Pause can't be tapped while a finger is steering.** The second finger's tap does nothing, so the
  player has to let go first. Should it work?
- **A mouse button that's held through R no longer dashes,** and the rematch is a trot of 21.77 s.
  README.md says this only of a pause. Should it carry through a restart, as a key does?
- **Words and the map can hide the picture.** On a sideways phone, in a rematch of a course that ends
  by the back wall (hold up and right), the countdown's big words cover all five beetles. At 700 by 500,
  the map covers nearly all of a victim's close-up. Should they move aside?
- **A browser that's killed can lose what the card has just called kept,** as README.md says. Killed
  a second after the card appeared, it lost the course and the score. After eight seconds it had both.
  Is that good enough?
- **If the bests are cleared in the middle of a night, the end card still leads on.** After night 3,
  "Next night" began night 4, which was shut by then. README.md says that no course can be laid on a
  shut night. Nothing is lost by it. Should the rule or the button change?

### What I tried

- 600 roughly steered nights through the rules, 100 of each: 249 got home, 281 lost the race, 67 ran
  out of time on the way out and 3 snapped. The lump added up, the width gauge agreed with each snap,
  and the trail and the fallen stayed put. Times, places and scores agreed with sums of my own. Every
  lost race ended with the hint saying to dash, and entered no score or record.
- 49 zigzag courses, from 32 to 83 cm wide. A careful dash won them all, and a trot was always last.
- The build from before flying starts, in a second tab. It showed a newer record and left it alone. Its
  own record, with a late press, kept the usual start. Both ghosts were home in their records' times.
- Six random courses, raced twice from storage, once with the last bit of the browser's sines, cosines
  and arctangents changed. The races were the same, and the page never called those functions.
- Flying starts at six frame rates from 24 to 240, and with a pen. Turning and resizing the window in a
  race, down to 1 by 1. A button let go outside the window, Back and Forward, Caps Lock, a held Enter,
  double clicks, and plain HTTP under a name that the browser doesn't trust.
- Pictures in dark mode and forced colors, and of the close-up in ten sizes of window.
- 40 rematches in a row, and ten minutes of game time on the end card. Each rematch leaves 0.1 to 0.2 MB
  and about 100 nodes in memory, which did no harm.

Not tried: a real phone, touch screen or GPU, or another browser.
