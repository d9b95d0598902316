# Reviews

## 2027-01-08, of 7aa6e39

One small bug, which needs two tabs. None was found in a single tab.

### What was tried

All in a test's Chromium, on a software GPU, with tests that aren't committed.

- Three random sessions of 36 steps (star, unstar, Keep, reload), checked against a plain list. They began with 13, 20 and 23 saved feathers, partly in the old album, with twins among them.
- Five minutes of Watch at Fast with four stars, up to a fan of 30. All 15 of the player's stayed.
- 900 random keys and presses on the picture, with no panic. Keys with How it works open, keys with the focus on a disabled Star, and a lost GPU.
- 15 feathers of 7,000 dabs each: loading, 14 stars, a rework, Keep and a reload.
- Pictures of 14 stars at 1100 by 620, 360 by 640 and 640 by 360. In a plain test, a touch on a star chose its own feather in fans of 6 to 30, on four sizes of screen.
- Two tabs, full storage and a damaged star, as below.

Not tried: a real phone or GPU, another browser, and a browser that refuses to read its storage.

### Bugs

**1. Unstarring can take a feather out of the fan, once a second tab has been used.**

- Input: have 15 saved feathers, A to O from the oldest, and open two tabs. In the second, keep a new feather, P. In the first, which still shows A, star A and reload. The fan has A (starred) and C to P. Unstar A, and reload. No save fails, and nothing has to happen at the same instant.
- Right answer: A, with no star, and C to P, as just before the reload. README.md says "Unstarring removes nothing, even after a reload", and the ticket says that unstarring changes nothing but that one feather's star.
- What it did: the fan has B to P. A is gone, with no warning, so it can't be starred again, and B has come back.

### For the owner to decide

README.md gives the first three. Each was tried.

1. **A damaged star loses its feather silently.** With A to O saved, star A and keep P. Cut A's star record short, reload, and keep Q. A is gone for good, although its own record was sound, and the page never says that a star couldn't be read. Should it warn, or hold on to that feather?
2. **A fifteenth star doesn't keep its feather in the fan.** Star A to M. Star N while storage is full, star O in another tab, and keep P in the first. After a reload the fan has A to N and P. O is starred and still saved, but nothing on the page says so or how to get it back. Should it?
3. **Only 14 feathers can have a star.** The ticket sets no limit. The page says so plainly, and a new feather still joins. Is that limit wanted?
4. **Holding G turns the star on and off** at each repeat of the key, so a long press can leave a feather unstarred, to be dropped in its turn. The line does show which it is. Should a held G count once, as a held X does?
