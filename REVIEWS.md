# Reviews

## 2027-01-08, of 4205607

Two small bugs. I found no panic, no lost save, and no wrong score or time.

### Bugs

"The straight course" is night 1 with right held all the way out. Both bugs were seen in the built
site, in Chromium.

**1. Changing fingers turns an early dash into a flying start.**

- Input: on a touch screen, start a rematch of the straight course, with a record of 9.94 s. Drag one
  finger left as the countdown begins, and hold it. At 2.25 s, put a second finger down and drag it
  left too. At 2.75 s, lift the first, drag the second farther left, and hold it to the end.
- Right answer: "Scuttle!", 9.94 s and no new record. A dragged finger was down throughout, and
  README.md says that a dash lasts until you let go of everything. The ticket says that a flying start
  must take a dash that began in the last half second, and its case 5 is this same change with keys.
- It did: "Flying start!", and then "New record!" with 9.75 s, which was kept.

**2. The countdown's beeps ignore Mute, a pause and a restart.**

- Input: start any rematch, and within its first half second (a) click Mute, (b) press P, wait four
  seconds and carry on, or (c) press R.
- Right answer: (a) silence. (b) No beeps on the pause card, and the other two with the "2" and the
  "1", since a pause isn't part of the countdown. (c) Just the new countdown's three. A player can
  time a flying start by these beeps.
- It did, measured at the page's audio output: (a) two more beeps while muted, at 1 s and 2 s. (b) Both
  beeps on the pause card, and then none for the rest of the countdown. (c) Six beeps half a second
  apart, from the two countdowns at once.

### For the owner to decide

- **A pause lets go of the mouse and the finger,** as README.md says. So a well-timed press of the
  mouse, held through P and P, gets no flying start, and the beetle trots all the way with the button
  down: 21.77 s, where a key takes 9.75 s. A finger that has dashed since the countdown began gets one,
  if it's held through a late pause and dragged on. Should both carry through a pause, as a key does?
- **Esc on the end card goes straight to the title.** It's also the pause key. It threw away a course
  that wasn't kept yet, and its 9.75 s, without asking. The card ignores P and R. Should it ignore Esc?
- **An album that can't be read starts again from night 1,** as README.md says, and the player isn't
  told. One bad score is enough. The kept courses stay. Should the title say what has happened?
- **On a Russian keyboard layout, the P key doesn't pause,** since shortcuts go by their letters. Esc
  does. Should P and R go by their places where a layout has no such letters?
- **The pause card opens scrolled down in the smallest windows,** with its heading cut off or out of
  sight: 320 by 568, 568 by 320 and 667 by 310. It fits at 667 by 375. How small a phone has to fit?

### What I tried

- 900 randomly steered nights, 150 of each, through the rules. In all 897 that reached the beetles, the
  flying start agreed with a model of my own, the packed course and its ghost repeated the race, and
  every hat and pram stopped on the floor. Letting go got home whenever the rule said that it would,
  sampled every 7.5 s. No trail went through the glass or a bed. None of these races was lost.
- In Chromium: flying starts by key, mouse and finger, and one while muted. A button released over
  Pause or over the pause card's backdrop, a right click, and Esc pressed again and again.
- Two tabs that lay a first course together, replace each other's and race the same one. Storage that's
  full, full and then freed, blocked, or cleared from another tab, and three spoiled albums.
- Six zigzag courses, which gave the same race when read from storage in another tab. A 166 m course
  on night 6, laid with a mouse at 60 frames a second, which took 0.14 s to lay again after a reload.
- Pictures of the title, the countdown and the cards at phones' sizes.

Not tried: a real phone, another browser, an older build in a second tab, or listening by ear.
