# A Feather Takes Shape

A flat feather is made inside a tube. This web page shows how, and makes a game of it. You paint pigment onto a ring of growing cells and choose how well the bird is fed, to grow a feather that matches a target. The feather appears beside the ring, both in its tube and unrolled, and joins a fan when it's finished.

- The **ring** is the circle of cells at the foot of the tube. Barbs, the feather's fine side branches, bud on it, travel round it and join the shaft in turn.
- A **moment** is one step of growth. A feather takes 330 of them, from its tip to its quill.
- A **pulse** is anything that you paint on the ring: a wash, a bar, a chevron, a spot, an eye or a dab of the brush. Where you touch sets how far it is from the shaft, and when you touch sets how far it is from the tip. Pulses and changes of feeding are your **moves**.
- A **speck** is the bit of feather that one place on the ring makes in one moment.

## Match your first feather

You need Stet, and a browser that has WebGPU. Run this in the project's folder, and open http://127.0.0.1:8080.

    stet run

The page opens in Watch, where the bird is growing Target 1, the Indian peafowl, by itself. Press **Guided**, and the ring waits for you at each move. The line under the ring says what to do, and you're handed the right tool.

1. It says "Now change the feeding to Feast." Press **Feast**.
2. It says "Touch the ring anywhere for a small green wash." Click the ring, and the tip begins to grow.
3. It says "Touch the mark for a large blue eye." Click a blue dot at the top of the ring.
4. It says "Now change the feeding to Fed." Press **Fed**.
5. It says "Now change the feeding to Lean." Press **Lean**, and the vane narrows to a stem.
6. It says "Touch the ring anywhere for a large gold wash." Click the ring.

The feather finishes in under a minute, and the score above it says **100% match**. Now try **Next feather**, or **Solo**, where you choose every tool and moment yourself. How it works, at the top right, explains the picture and lists the keys.

## What's proved, and what's only tested

The proofs are about the game's rules, and about choosing which saved feathers to keep. Nothing is proved of the page around them: its controls, captions and drawing, its use of the browser's storage, and how it passes saved feathers and stars to the game. Those are only tested, and so are the finer rules further down. In the three lists here, everything is proved unless it says otherwise. These commands check it all, and the second needs Chromium and Python.

    stet prove --thorough
    stet test --thorough --scripts

### The feather

- **Every speck comes from exactly one place and moment on the ring.** Growing and making moves never change what has already grown. Only a rewind, a fresh start, a new target or mode, or opening a rework takes back any of an unfinished feather. In a finished one, every strand of every barb runs unbroken to the shaft. A trace from the keyboard lands only on a speck that has grown, and on the one that was asked for if it has. Finding the speck under a pointer, and the ring that a trace shows, are only tested.
- **A speck has the color that was painted at its place and moment.** That's the color of the latest mark to reach it, or else of the latest wash, or else white, where a mark is any pulse but a wash. No pulse shows before it's painted. A mark begins at once where it was painted, a round one stays within its radius, and a mirrored one is the same on both sides. In the end a mark is gone, and a wash is everywhere. Every pulse but an eye has just its tool's pigment. The exact shape and size of each pulse, and the colors of an eye, are only tested.
- **Pigment used never exceeds pigment supplied.** The feather and the store never hold more than the first store and the rations fed so far, and the store is never negative. At each moment, it loses just what the ring used and gains the ration, up to its brim. The colored cells share a sixteenth of the store equally, rounded down and up to a full dose each, and white takes none. A feast never lets the store fall, and after any food it holds enough to tint every cell. The size of each ration is only tested.
- **Hunger marks all the barbs that are forming at the time.** A speck is starved if, and only if, the last feeding chosen by its moment was Hungry.
- **Less food never makes the vane wider.** If one bird has had no more food than another at every moment so far, its vane has no more cells on a side, whatever was painted. Hungry and Lean count as equal, below Fed and then Feast, so they give the same widths. The widths themselves, and so that more food does widen the vane, are only tested.

### The game

- **Every target is made from moves that the player can also make.** From any state of the game, a player who chooses Solo and any target, and makes its moves a moment at a time with the clock stopped, grows exactly that feather. It's only tested that a player has time to make them, and that a guided player who does as they're asked grows the target too, even after a rewind.
- **A feather in Watch grows exactly its target, unless you touch the ring or choose a feeding.** Whatever other controls are used, its moves are just the target's, and the game leaves Watch only with an empty feather and no moves.
- **Only a true match scores 100.** The score is 100 if, and only if, the two feathers have the same outline, colors and fault bars over the moments that both have grown. The list of misses has just the specks that differ in one of those, and is empty if, and only if, the score is 100. The color in a fault bar counts, but paleness doesn't. The scores below 100 are only tested.
- **A rewind leaves the earlier growth as it was.** It takes back the last 20 moments, or all if there are fewer. Outside Watch, just the moves of earlier moments remain. It does nothing to a finished feather.
- **A reworked feather is exactly what a player would grow by making its moves by hand,** in Solo with the clock stopped, and it's the one that Keep puts in the fan. The ring has just the moves up to the moment shown.
- **A change in a rework does only what it says.** A feather whose moves are in order of time opens with just those moves. A shift moves every dab of the chosen move by one moment, a turn moves it by one place, and Remove deletes it. No other move changes. Moves at the same moment keep the order that they were opened with, and an added one comes last. Earlier and then Later changes nothing. Undo straight after a change brings back the moves, the moment and the choice. Which dabs make one move, when each button is disabled, and a longer run of Undos are only tested.
- **Reworking never alters a target or a feather in the fan.** Opening a feather leaves the fan as it was, and sets the feather's own target, or keeps the present one if it has none. After that nothing grows, the target changes only if you choose another target or feather, and the fan changes only by its stars and by Keep. That adds one feather of yours and ends the rework, or does nothing at all if it's disabled.

### The fan

- **Each finished feather joins it just once, and it holds up to 15 of yours and 15 of the bird's.** During a visit, apart from stars, it changes only when a feather is finished or kept from a rework. That feather joins with its moves, its target and no star, as the bird's in Watch and otherwise as yours, and its moves regrow the same feather. If its maker would then have 16, their oldest without a star goes, and no other.
- **A starred feather stays until you unstar it.** During a visit, nothing else in the game takes it or its star out of the fan. Starring and unstarring change just that one feather's star, and leave the rest of the game as it was, including an open rework. A star is refused only for the bird's feathers, and when 14 have one.
- **A visit starts with the starred feathers and the newest of the rest,** in order and up to 15, so long as no more than 14 are starred. Each star that's read back counts as a starred feather among the saved ones. A damaged star or a fifteenth can cost a feather its place, as the finer rules say.
- **A saved feather with a star is never chosen to make room.** Those chosen for a new one are the oldest without a star, and no more than it takes to leave 14. When a star changes, and up to 14 have one, just enough are chosen to leave 15. It's only tested that the saves have the right ages, that just the chosen ones are removed, and that feathers and stars are saved and read back.

These proofs hold for any step that finishes without a crash. It's also proved that making any target, and regrowing any list of moves, always does. The game, the fan and the score can crash only if a count overflows.

The tests also draw random runs of changes with refused reads and failed saves, and of three other fingers during a stroke. They try the headings on 34 sizes of screen, a rework's controls on 30, and the line for your own feather on 18, with and without touch, but in just one font. They look at the picture on a software GPU, and it hasn't been tried on a real one.

## The finer rules

### Growing a feather

- There are eleven targets after real birds, and then no end of invented ones.
- A faint forecast shows what a touch would paint. Food widens the vane and refills the pigment, while Hungry supplies none and leaves a pale fault bar.
- A brush paints for as long as it's held on the ring. A stroke belongs to the finger, mouse or key that began it, and other fingers on the picture do nothing meanwhile, though a mouse can steer a brush that X holds. A brush that's held on the guide's mark paints only what the guide asks for, until it's lifted.
- You can pause, step and rewind, and set the pace with Slow, Steady and Fast, by pointer or by Tab and Enter. A shortcut never changes the pace, and choosing a pace never stops a shortcut from working. Outside Watch, the feather waits while the help is open or the fan is spread.
- In Solo, the ring waits for as many pulses as the target begins with, which is two for the hawk and otherwise one. A stroke counts as one, however many places it covers. Grow starts the ring too, and once it has started, painting never undoes a Pause.
- You take over from the bird by touching the ring, which paints with the tool that's shown, or by choosing a feeding. The feather then stays yours, even if you rewind past that move.
- Picking a pulse, size, mirror or pigment in Watch doesn't take over, and the bird goes on with its own tools. The toolbox follows the bird's tool until your first pick. It then shows your choice, even after a rewind, until Start over, another target, or a return to Watch from another mode.
- Pointing at a speck on either flat feather traces it, which shows the ring at the moment that made it. T goes to each feather in turn and back to the ring, and the arrows move over it. Growth waits for a trace, which lets go after five seconds at rest.
- A reload, Start over, or another target, mode or feather drops an unfinished feather or a rework's changes without asking.

### The fan and its stars

- A finished feather unrolls and joins the fan. Once it's there, the tube's heading goes, and the line under the ring says so. Yours are kept between visits, each as its moves and its target, and regrown by today's rules. The bird's aren't saved, and it starts with five.
- In the spread fan, you choose a feather by touching it, or go round them with the arrows beside the line or the left and right keys. The line gives its maker, target and score, though one from an older save has no target or score. A touch anywhere else folds the fan. The dotted line from the ring to the tube shows only while it's fully folded.
- The line offers Star or Unstar for a feather of yours, and says whether it's starred. G does the same, and a held G repeats, turning the star on and off. The fan stays spread, and the feather stays chosen.
- A starred feather keeps its place, and wears a gold star near its tip, in the folded fan too. The star is hidden only with that tip, as behind a chosen feather or the ring.
- A star is saved at once, on feathers from older saves too, and two feathers with the same moves are starred separately. Unstarring removes nothing, even after a reload. That feather just takes its turn by age again.
- Only 14 can have a star, since every finished feather has to join the fan. The line then says so, and Star is disabled until you unstar one.

### Reworking a feather

- Rework is offered beside Try again, and for any feather that's chosen in the spread fan. It folds the fan and changes the mode to Solo. Rewind is disabled, and Misses, Undo and Keep take the place of Pause, One moment and the pace.
- The whole feather lies beside its target. The ring shows whichever moment you go to, by the slider, the − and + buttons, or a press on a speck. Misses starts on, and hatches your feather's misses in pink and white.
- Each move has a marker: a disc for a pulse, a strip for a brush and a diamond for a feeding. A run of dabs with one tool, skipping no moment, opens as one move, even if other moves were made during it.
- A marker, Previous move or Next move chooses a move, goes to its moment and names it. It stays chosen if you go to another moment, and Previous move and Next move then go from there.
- Earlier and Later shift the chosen move, unless any of it would leave moments 1 to 330. A chevron, spot, eye or brush move turns either way, right round the ring. A touch on the ring or a feeding adds a move at the moment shown and chooses it, and a brush adds one dab. Pigment and width are worked out afresh after each change.
- Undo takes back one change at a time, as far as the feather that was opened.
- Keep saves the result as a new feather, and the original stays, under the usual limit. It's disabled while the moves are those that you opened, where a wash or a bar is the same move wherever the ring was touched for it.
- Tab reaches every control but the markers, and each has a key. O opens, the up and down arrows change the moment, B and N choose a move, and Shift with an arrow shifts or turns it. The left and right arrows still aim at the ring, even from the slider. Each press of A or S chooses a feeding, and so adds a move.

### On a phone

- The page fits a phone either way up, from 360 by 640, and doesn't scroll. Each heading is whole, above its own feather, and clear of the others and the arrows. The feathers move apart and get a little shorter for that, but the ring doesn't shrink. The headings can still overlap in a window that's both narrow and low, such as 568 by 320 or 600 by 500.
- In a rework, no control covers the ring or a flat feather. Held upright, the fan tucks in behind the ring to leave room for longer feathers, and on most phones the buttons get smaller. Markers overlap where there are too many for the room, but Previous move and Next move reach them all.
- A notice may cover controls until it's dismissed. It may let the page scroll too, though today's notices don't.

### When saving goes wrong

- Each feather is saved as a record of its own. One that can't be read is left out of the fan and left in storage, and the others stay.
- If the browser refuses to read the saves, a notice says so, and that a reload may bring them back. You can still play, but Star and Unstar are disabled until it reads them, and the line says why. A feather that's finished meanwhile is dated by the device's clock, which makes it newer than all those saved before it, and room is made in the usual way. It can count as older if the clock has been set back since another feather was dated like that.
- Each feather, star or unstarring that can't be saved brings a notice, even if you've dismissed the last, and the next save includes it. Until then, the browser asks before the tab is closed.
- A star is a record of its own, with a copy of its feather that stays after unstarring, until the feather's turn comes. If that record can't be read, the page gives no warning. The feather then has no star and can be dropped in its turn, and one that only the copy was keeping is left out.

### With two tabs

- Two tabs keep each other's feathers, and each shows the other's after a reload. A record is named by its number and its moves, so if both save exactly the same moves before either hears of the other's, it's kept once.
- A star shows at once in another tab that has the feather. A tab that makes room without having heard of the star can't lose that feather, because of the star's copy.
- The 14 stars are counted over all tabs. Two tabs can still save a fifteenth, if both star at the same instant or one's save had failed. The fan then honors the stars of the oldest 14. The other stays saved but may be out of the fan, and is back once you unstar one and reload, in place of your oldest without a star.
- If you star a feather that another tab has already dropped, it's back, and your oldest without a star goes in its place. Unstarring doesn't undo that. A star's record lists the stored feathers that had gone by then, and one of those comes back only if it's starred in a tab that still shows it.

### Older saves

- A record that was saved without a target still loads, and is left as it is.
- The earliest versions kept all the feathers in one text, which is still read and never written. Those versions don't see the feathers that this one saves, or its stars.
- That text has two limits, which are settled and won't be changed. If the browser refused only that text, the page would take it to be empty, with no notice. And if an earlier version unstarred one of its feathers, and no star has changed since, that feather can outlast a newer one when room is made for a feather that was finished without reading the saves.

## The code

It's all in site/src, where app.stet has the page and its loop over frames.

- **rules/** has the world, with no drawing in it. Read ring.stet, row.stet and follicle.stet first. game.stet adds time, modes and the fan, with the held brush in stroke.stet and the ring's start in pause.stet. draft.stet has the moves of a feather that's being reworked, and rework.stet grows it from them. Three files are there for the proofs: laws.stet says what a list of moves has to grow, hands.stet plays a target or a reworked feather by hand, and watching.stet shows that the bird keeps to it.
- **scene/** draws it, starting from scene.stet. There are no images. Every feather, rolled or flat, is drawn barb by barb by plume.stet, in a pose from pose.stet.
- **play/** has the page's state, with a file for each job. sitting.stet holds the game, clock.stet passes time, and picture.stet has the layout. pointing.stet aims and traces, and hands.stet follows pointers and keys and knows who holds the brush. spread.stet has the spread fan, reworking.stet a rework, and keeping.stet the link between the fan and the saves. controls.stet has the few controls that touch several of those.
- **album/** saves feathers and stars, starting from album.stet. forms.stet has the three stored forms, staying.stet says who stays, and failures.stet deals with refused reads and failed saves.
- **panels/** has the controls and captions. keys.stet has every shortcut, and buttons.stet the pieces that the panels share.

Tests lie beside the code that they check, and those of the whole page are at the top, named for their subjects. They share the helpers in **support/**. A page test can't have the browser refuse a read, so a script in the project's test/ does that to the built page in Chromium.

The page uses Stet's look, icons, tooltips, dialog, shortcuts and toasts, and extra/undo for a rework. It leaves out these parts:

- It has no tabs, since the modes share one picture and have no panels.
- It has no menus, since the pace has only three choices, and a menu would take the shortcuts' keys for itself.
- A feather's result isn't a toast, since it has to stay under the ring until you move on.
- Rewind doesn't use extra/undo, since it goes back by time and not by move, and regrows the feather from its moves.
- It has no list_keys, since the keys for moves and feathers are shortcuts, which work wherever the focus is.
- It has no extra/zoomable, since dragging the picture paints it.
