# Reviews

The bugs in both reviews of 2027-01-08 have since been fixed, and the owner has settled their questions. README.md says what holds today.

## 2027-01-08, of 2ec4c41

Three bugs. The first loses a feather, but needs the browser to refuse a read. The other two are small. The code is the same as in the review below, whose bug and questions are still open.

### What was tried

The built page, in headless Chromium with a real clock and a software GPU, by scripts that aren't committed.

- Storage that's refused as the page opens and works later, storage that's blocked, and repeated failed saves. Leaving the page and coming Back while another tab saves.
- The first nine targets in Guided, by touch at 390 by 844. Each scored 100% and was there after a reload.
- Solo's opening pulses, and a held brush with Rewind, How it works and a second finger.
- Reworks: three Keeps in one burst of keys, every move removed, the first and last moments, and keys with the focus on Misses or the slider. A 95-second scribble opened in a second, and each change took about a tenth of one.
- Double presses on Rework, Keep, Try again and Next feather, on five sizes of screen. None added a move.
- Pictures of dark mode, of a phone at three times the density, and of a one-moment fault bar on a white feather.

Not tried: a real phone or GPU, and another browser.

### Bugs

**1. After the browser refuses to read the saves, a new feather is lost without warning.**

- Input: keep 18 feathers, so that 15 are saved, and close the browser. Open the page while its storage can't be read, and then let the storage work again. (To do that, another process held an `fcntl` lock on the `LOCK` file in the profile's IndexedDB folder until the page had loaded.) Keep a new feather, P, and reload. Keep another, Q, and reload.
- Right answer: P is the newest feather after the first reload, and the oldest without a star has made room for it. README.md says that your feathers are kept between visits, and that the fan has those that you've starred "and the newest of the rest".
- What it did: the page opened with none of the player's feathers, starred or not, and didn't say why. P was saved with no warning. After the reload, the old 15 were back and P wasn't in the fan. Keeping Q then deleted P's record for good.
- With 14 of the 15 starred, and P starred too, P came back as the oldest feather. The newest of the 14 then showed no star, although nobody had unstarred it.

**2. In Solo, the hawk's ring doesn't start after an opening brush stroke.**

- Input: choose Solo, target 6 and Brush. Press on the ring, drag over a few places, and let go. Choose Wash, and touch the ring three times.
- Right answer: the feather is growing by the second touch, as it is after two taps of the brush. README.md says that the ring waits for as many pulses as the target begins with, "which is two for the hawk".
- What it did: after each touch it still said "not yet begun" and "Paused. You can still paint the ring."

**3. A second finger ends a brush stroke that's still being held.**

- Input: on a touch screen, choose Solo and Brush, and keep a finger moving on the ring for five seconds. After the first second, tap the bare paper with another finger, as a thumb at the phone's edge might.
- Right answer: one stroke over the whole five seconds. How it works says that "a brush paints for as long as you hold it". Without the tap, the stroke covered moments 1 to 48.
- What it did: the stroke covered moments 1 to 10. The first finger painted nothing more, while the feather went on growing.

### For the owner to decide

1. **Once the notice of a failed save is dismissed, the next feather that fails gets none.** With storage full or blocked, keep a feather, press Dismiss, and keep another. The page says nothing, although README.md says "If a save fails, the page says so". The browser still asks before a reload, and the notice is back for a failure that follows a good save. Should each unsaved feather bring it back?
2. **At 360 by 640, that notice covers the feedings and most of the pigments,** and the page can scroll by 96 pixels until it's dismissed. README.md says that the page doesn't scroll on a phone. Is that exception wanted?

## 2027-01-08, of 7aa6e39

One small bug, which needs two tabs. None was found in a single tab.

### What was tried

All in a test's Chromium, on a software GPU, with tests that aren't committed.

- Three random sessions of 36 steps (star, unstar, Keep, reload), checked against a plain list. They began with 13, 20 and 23 saved feathers, partly in the old album, with twins among them.
- Five minutes of Watch at Fast with four stars, up to a fan of 30. All 15 of the player's stayed.
- 900 random keys and presses on the picture, with no panic. Keys with How it works open, keys with the focus on a disabled Star, and a lost GPU.
- 15 feathers of 7,000 dabs each: loading, 14 stars, a rework, Keep and a reload.
- Pictures of 14 stars at 1100 by 620, 360 by 640 and 640 by 360. In a plain test, a touch on a star chose its own feather in fans of 6 to 30, on four sizes of screen.
- Two tabs, full storage and a damaged star, as below.

Not tried: a real phone or GPU, another browser, and a browser that refuses to read its storage.

### Bugs

**1. Unstarring can take a feather out of the fan, once a second tab has been used.**

- Input: have 15 saved feathers, A to O from the oldest, and open two tabs. In the second, keep a new feather, P. In the first, which still shows A, star A and reload. The fan has A (starred) and C to P. Unstar A, and reload. No save fails, and nothing has to happen at the same instant.
- Right answer: A, with no star, and C to P, as just before the reload. README.md says "Unstarring removes nothing, even after a reload", and the ticket says that unstarring changes nothing but that one feather's star.
- What it did: the fan has B to P. A is gone, with no warning, so it can't be starred again, and B has come back.

### For the owner to decide

README.md gives the first three. Each was tried.

1. **A damaged star loses its feather silently.** With A to O saved, star A and keep P. Cut A's star record short, reload, and keep Q. A is gone for good, although its own record was sound, and the page never says that a star couldn't be read. Should it warn, or hold on to that feather?
2. **A fifteenth star doesn't keep its feather in the fan.** Star A to M. Star N while storage is full, star O in another tab, and keep P in the first. After a reload the fan has A to N and P. O is starred and still saved, but nothing on the page says so or how to get it back. Should it?
3. **Only 14 feathers can have a star.** The ticket sets no limit. The page says so plainly, and a new feather still joins. Is that limit wanted?
4. **Holding G turns the star on and off** at each repeat of the key, so a long press can leave a feather unstarred, to be dropped in its turn. The line does show which it is. Should a held G count once, as a held X does?
