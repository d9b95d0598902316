# A Feather Takes Shape

A flat feather is made inside a tube. Here barbs bud on a ring of cells, travel round it and join the shaft in turn, while the same growth appears beside the ring, both in its tube and unrolled. Each finished feather unrolls and joins a fan. Once it's there, the tube's heading goes, and the line under the ring says that it has joined the fan. It's written in Stet, and needs a browser that has WebGPU.

    stet run    # serves it at http://127.0.0.1:8080

- **Paint** washes, bars, chevrons, spots, eyes and brush strokes on the ring. A faint forecast shows what a touch would do. A stroke belongs to the finger, mouse or key that began it, and while it's held, other fingers on the picture do nothing. A mouse can still steer a brush that X holds.
- **Feed** the bird to widen the vane and refill its pigment, or let it go hungry for a fault bar. Hungry narrows the vane just as Lean does, but supplies no pigment.
- **Match** a target. There are eleven after real birds, and then no end of invented ones. You can watch the bird do it, be guided move by move, or go solo, and you can pause, step and rewind. A brush that's held on the guide's mark paints only what the guide asks for, until it's lifted. In Solo, the ring waits for as many pulses as the target begins with, which is two for the hawk and otherwise one. A stroke counts as one, however many places it covers. Once the ring has started, by pulses or by Grow, painting never undoes a Pause. The score compares outline, colors and fault bars, including the color in a fault bar. It doesn't count paleness, so a paler feather can score 100.
- **Take over** from the bird by touching the ring, which paints with the tool that's shown, or by choosing a feeding. The feather then stays yours, even if you rewind past that move. Picking a pulse, size, mirror or pigment in Watch doesn't take over, and the bird goes on with its own tools. The toolbox follows the bird's tool until your first pick. It then shows your choice, even after a rewind, until Start over, another target, or a return to Watch from another mode.
- **Finish a feather** to keep it. An unfinished one isn't kept: a reload, Start over, or another target or mode drops it without asking.
- **Set the pace** with the Slow, Steady and Fast buttons, by pointer or by Tab and Enter. A shortcut never changes the pace, and choosing a pace never stops a shortcut from working.
- **Point** at a speck on either flat feather to see the ring at the moment that made it. From the keyboard, T goes to each feather in turn and back to the ring, and the arrows move over it. Growth waits for a trace, which lets go after five seconds at rest.
- **Use a phone,** either way up, from 360 by 640. Each heading is whole, above its own feather, and clear of the others and the arrows, and the page doesn't scroll. The feathers move apart and get a little shorter to make room, but the ring doesn't shrink for them. The headings can still overlap in a window that's both narrow and low, such as 568 by 320 or 600 by 500.
- **Rework** any finished feather, move by move, as the next section says.
- **Star** a feather of yours to hold on to it, as the section after that says.
- **Spread the fan.** It holds up to 15 of your feathers, which are kept between visits, and the bird's last 15. Yours are those that you've starred, and the newest of the rest. The bird starts with five. Each is kept as its moves and its target, and regrown by today's rules. Touch a feather to choose it, or go round them with the arrows beside the line or the left and right keys. A touch anywhere else folds the fan. The dotted line from the ring to the tube shows only while the fan is fully folded.

## Reworking a feather

- **Open** a finished feather with Rework, beside Try again. Or choose one in the spread fan, where the line under the ring gives its maker, target and score, and offers Rework. Opening folds the fan, shows the feather's target, changes the mode to Solo and drops any unfinished feather. A feather from an older save has no target or score, and opens against the present target.
- **Look.** The whole feather lies beside its target, and nothing grows. The ring shows whichever moment you go to, from 1 to 330, by the slider, the − and + buttons, or a press on a speck. Each move has a marker: a disc for a pulse, a strip for a brush and a diamond for a feeding. Choosing one, or Previous move or Next move, goes to its moment and names it. It stays chosen if you go to another moment, and Previous move and Next move then go from there. A run of brush dabs with one tool, skipping no moment, opens as one move, even if other moves were made during it.
- **Misses** starts on. It hatches your feather in pink and white, on just the specks that count against the score: a wrong color, a wrong or missing fault bar, and vane that only one of the two feathers has. Paleness isn't a miss.
- **Change** the chosen move. Earlier and Later shift it by one moment, unless any of it would leave 1 to 330. A chevron, spot, eye or brush move turns one place either way, right round the ring. Remove deletes it. A touch on the ring or a feeding adds a move at the moment shown, and chooses it, and a brush adds one dab. Other moves stay where they were, and pigment and width are worked out afresh.
- **Moves at the same moment** keep the order that they had when the feather was opened, with added ones after them, oldest first.
- **Undo** takes back one change at a time, as far as the feather that was opened, and returns to the moment and the move that you had then. Rewind is disabled, and Misses, Undo and Keep take the place of Pause, One moment and the pace.
- **Keep** adds the result to the fan as a new feather of yours, saves it, and ends the rework. The original stays, under the usual limit of 15. Keep is disabled while the moves are those that you opened, where a wash or a bar is the same move wherever the ring was touched for it. Start over, a reload, or another target, mode or feather drops the changes without asking.
- **From the keyboard,** Tab reaches every control but the markers, and How it works lists a key for each. O opens, the up and down arrows change the moment, B and N choose a move, and Shift with an arrow shifts or turns it. The left and right arrows still aim at the ring, even from the slider. Each press of A or S chooses a feeding, and so adds a move.
- **On a phone,** no control covers the ring or a flat feather, and the page doesn't scroll. Held upright, the fan tucks in behind the ring to leave room for longer feathers, and on most phones the buttons get smaller. Markers overlap where there are too many for the room, but Previous move and Next move reach them all.

## Starring a feather

- **Star** is beside Rework when you choose one of your own feathers in the spread fan. For a starred one, the line says so and has Unstar instead. The bird's feathers have neither. The fan stays spread, the feather stays chosen, and an open rework stays as it was. G does the same from the keyboard, and a held G repeats, turning the star on and off.
- **A starred feather** keeps its place among the others, and wears a gold star near its tip, in the folded fan too. The star is hidden only with that tip, as behind a chosen feather or the ring.
- **When the fan makes room** for a new feather of yours, your oldest without a star goes. Unstarring removes nothing, even after a reload. That feather just takes its turn by age again.
- **Up to 14 can have a star,** since the fan holds 15 of yours and every finished feather has to join it. With 14 starred, the line says so, and Star is disabled until you unstar one.
- **A star is saved at once,** on feathers from older saves too. A new feather has none, even if it was reworked from a starred one, and two feathers with the same moves are starred separately.

## Its rules

The proofs are about the game's rules, and about choosing which saved feathers to keep. Nothing is proved of the page around them: its controls, captions and drawing, its use of the browser's storage, and how it passes saved feathers and stars to the game. Below, a pulse is anything that's painted on the ring, and a mark is any pulse but a wash.

| Rule | Proved | Only tested |
|-|-|-|
| Every speck comes from exactly one place and moment on the ring. | Specks pair off one to one with places and moments. Growing and making moves never change what has already grown. In the game, only a rewind, a fresh start, a new target or mode, or opening a rework takes back any of an unfinished feather. In a finished feather, every strand of every barb runs unbroken to the shaft. A trace from the keyboard lands only on a speck that has grown, and on the one that was asked for if it has. | That a speck is drawn where it belongs, that pointing at it finds it, that each key asks for the right speck and feather, and that a trace shows the ring that made it. |
| A speck has the color that was painted at its place and moment. | It has the color of the latest mark to reach it, or else of the latest wash, or else white. No pulse shows before it's painted. A mark begins at once where it was painted, a round one stays within its radius, and a mirrored one is the same on both sides. In the end a mark is gone, and a wash is everywhere. Every pulse but an eye has just its tool's pigment. | The exact shape and size of each pulse, the colors of an eye, and how colors are drawn. |
| Pigment used never exceeds pigment supplied. | The pigment in the feather and the store never comes to more than the first store and the rations fed so far, and the store is never negative. At each moment, the store loses just what the ring used and gains the ration, up to its brim. The cells that are colored at a moment share a sixteenth of the store equally, rounded down and up to a full dose each, and white takes none. A feast never lets the store fall, and after any food it holds enough to tint every cell. | The size of each ration, and that the store is seen to empty. |
| Hunger marks all the barbs that are forming at the time. | A speck is starved if, and only if, the last feeding chosen by its moment was Hungry. | That starved specks show as a pale bar. |
| Less food never makes the vane wider, and Hungry narrows it exactly as Lean does. | Of any two birds, if one has had no more food than the other at every moment so far, its vane has no more cells on a side, whatever was painted. Hungry and Lean count as equal, below Fed and then Feast, so they give the same widths. | The widths themselves, and so that more food does widen the vane. That the vane is drawn as wide as it grew. |
| Every target is made from moves that the player can also make. | Every target, real or invented, is grown from a list of ordinary moves. From any state of the game, a player who chooses Solo and any target, and makes its moves a moment at a time with the clock stopped, grows exactly that feather. | That the page's buttons, keys and pointer make those moves, and that a player has time to make them. That a guided player who does as they're asked grows the target too. |
| Unless you touch the ring or choose a feeding, a feather in Watch grows exactly its target, joins the fan as the bird's, and isn't saved as yours. | Short of a touch or a feeding, the game leaves Watch only with an empty feather and no moves. In Watch, whatever controls are used, the moves so far are just the target's. A feather that's finished there is exactly the target, and joins the fan as the bird's. | That it isn't saved, which tool the toolbox shows, and that the page's buttons and keys for tools do no more than pick. |
| Only a true match scores 100. | The score is 100 if, and only if, the two feathers have the same outline, colors and fault bars over the moments that both have grown. | The scores below 100, and that the page shows the present score. |
| A rewind leaves the earlier growth as it was. | It takes back the last 20 moments, or all if there are fewer, and all that grew before them is the same. Outside Watch, just the moves of earlier moments remain. It does nothing to a finished feather. | That the guide carries on from there. |
| Each finished feather joins the fan just once, and the fan keeps up to 15 of each maker's. | During a visit, apart from stars, the fan changes only when a feather is finished or kept from a rework. That feather joins with its moves and target and no star, as the bird's in Watch and otherwise as yours. Its moves regrow the same feather. If its maker would then have 16, their oldest without a star goes, and no other. If no more than 14 of the saved feathers are starred, a visit starts with all of those and the newest of the rest, in order, up to 15. | That the fan is drawn from those moves, which feather a touch chooses, and what the line says of it. |
| A starred feather stays in your fan, on this visit and later ones, until you unstar it. | During a visit, nothing in the game but unstarring takes a starred feather, or its star, out of the fan. Making room in the saves never picks a starred feather. Each star that's read back counts as a starred feather among the saved ones, and the row above says that a visit starts with those. | That a star is saved at once and read back, that it comes back on the same feather, with the same moves and target, and that another tab hears of it. A damaged star or a fifteenth breaks this rule, as the next section says. |
| Starring and unstarring change nothing but that one feather's star. | During a visit, that feather's star is set as asked, and the rest of the fan and the game, including an open rework, are just as they were. A star is refused only for the bird's feathers, and when 14 have one. | That the button and the key ask for the chosen feather, and that Star is disabled only when 14 stars are saved or the saves can't be read. That the fan stays spread and the feather chosen, that the other saves are unchanged, and that the star is drawn on the right feather and shows on every pigment. That an unstarred feather is still there after a reload, and that none has come back in its place. |
| A reworked feather is exactly the feather that a player would grow by making its moves by hand. | After any changes, a Solo player who makes its moves a moment at a time, with the clock stopped, grows exactly that feather, and it's the one that Keep puts in the fan. The ring has just the moves up to the moment shown. | That the picture and the score follow each change. |
| A change does only what it says. | A feather whose moves are in order of time opens with just those moves. A shift moves every dab of the chosen move by one moment, a turn moves it by one place, and Remove deletes it. No other move changes. Moves at the same moment keep their order, and an added one comes last. Earlier and then Later changes nothing. Undo straight after a change brings back the moves, the moment and the choice. | Which dabs make one move, when each button is disabled, a longer run of Undos, and that each of the page's buttons, markers and keys reaches the rework as the right change. |
| Reworking never alters a target or a feather in the fan, and only Keep adds one, once. | Opening a feather leaves the fan as it was, and sets the feather's own target, or else keeps the present one. During a rework nothing grows, the target changes only if you choose another target or feather, and the fan changes only by Keep, apart from its stars. That adds one feather of yours and ends the rework, or does nothing at all if it's disabled. | Whether Keep is disabled, and that the kept feather is saved once. |
| With Misses on, a speck is marked if, and only if, it counts against the score. | The list of misses has just the specks at which the two feathers differ in outline, color or fault bar, however pale they are. It's empty if, and only if, the score is 100. | That the hatching is drawn on those specks, and shows on every pigment. |
| Your feathers are kept between visits. One leaves only to make room for a newer one, as the oldest without a star. | Only the choice of which saved feathers make room for a new one: the oldest without a star, and no more than it takes to leave 14. Those that are given up when a star changes have no star, and with up to 14 stars, just enough go to leave 15. | That the saves have the right ages, that just the chosen ones are removed, that each of yours is saved once and read back with its target, that the bird's aren't, and what the next section says of damaged saves, refused reads, failed saves and two tabs' different feathers. |
| Whenever the browser refuses to read the saves, or to save a feather or a star, the page says so. | Nothing. | All of it, with drawn runs of changes and refusals. |
| A brush paints for as long as it's held on the ring, whatever other fingers do on the picture. | Nothing. | All of it, with three other fingers that move at random. When the ring starts in Solo is only tested too. |

These proofs hold for any step that finishes without a crash. It's also proved that making any target, and regrowing any list of moves, always does. The game, the fan and the score can crash only if a count overflows. The headings are tested on 34 sizes of screen, a rework's controls on 30, and the line for your own feather on 18, with and without touch, but in just one font. The page's tests look at the picture on a software GPU, and it hasn't been tried on a real one.

    stet prove --thorough
    stet test --thorough --scripts

## When saving goes wrong

- Each feather is saved as a record of its own. One that can't be read is left out of the fan and left in storage, and the others stay.
- If the browser refuses to read the saves, a notice says so, and that a reload may bring them back. You can still play. Until it reads them, Star and Unstar are disabled, and the line says why.
- A feather that's finished meanwhile takes its age from the device's clock, which makes it newer than all those saved before it, and room is made in the usual way. The limit is that it can count as older if the clock has been set back since another feather was dated like that.
- Each feather, star or unstarring that can't be saved brings a notice, even if you've dismissed the last, and the next save includes it. Until then, the browser asks before the tab is closed.
- On a phone, a notice may cover controls until it's dismissed. It may let the page scroll too, though today's notices don't.
- Two tabs keep each other's feathers, and each shows the other's after a reload. A record is named by its number and its moves, so if both save exactly the same moves before either hears of the other's, it's kept once.
- A star is a record of its own, with a copy of its feather, so a tab that makes room without having heard of the star can't lose that feather. The copy stays after unstarring, until the feather's turn comes. If it can't be read, the page gives no warning. The feather then has no star and can be dropped in its turn, and one that only the copy was keeping is left out.
- A star shows at once in another tab that has the feather, and the 14 are counted over all tabs. Two tabs can still save a fifteenth, if both star at the same instant or one's save had failed. The fan then honors the stars of the oldest 14. The other stays saved but may be out of the fan, and is back once you unstar one and reload, in place of your oldest without a star.
- If you star a feather that another tab has already dropped, it's back, and your oldest without a star goes in its place. Unstarring doesn't undo that. A star's record lists the stored feathers that had gone by then, and one of those comes back only if it's starred in a tab that still shows it.
- A record that was saved without a target still loads, and is left as it is.
- Earlier versions of the page kept all the feathers in one text. That's still read, and never written. If the browser refused only that text, the page would take it to be empty, with no notice. Those versions don't see the feathers that this one saves, or its stars. If an earlier version unstarred one of that text's feathers, and no star has changed since, it can outlast a newer one when room is made for a feather that was finished without reading the saves.

## The code

It's all in site/src. test/ has a script that drives the built page in Chromium, since a page test can't have the browser refuse a read. It needs Python.

- rules/ has the world, with no drawing in it. Read ring.stet, row.stet and follicle.stet first. game.stet adds time, modes and the fan. draft.stet has the moves of a feather that's being reworked, and rework.stet grows it from them. Three files are there for the proofs: laws.stet says what a list of moves has to grow, hands.stet plays a target or a reworked feather by hand, and watching.stet shows that the bird keeps to it.
- scene/ draws it, starting from scene.stet. There are no images. Every feather, rolled or flat, is drawn barb by barb by plume.stet, in a pose from pose.stet.
- panels/ has the controls and captions, play.stet the page's state, album.stet the saving, and app.stet the loop over frames.

The page uses Stet's look, icons, tooltips, dialog, shortcuts and toasts, and extra/undo for a rework. It leaves out these parts:

- tabs, since the modes share one picture and have no panels
- menus, since the pace has only three choices, and a menu would take the shortcuts' keys for itself
- toasts for a feather's result, since that has to stay under the ring until you move on
- extra/undo for Rewind, since that goes back by time and not by move, and regrows the feather from its moves
- list_keys, since the keys for moves and feathers are shortcuts, which work wherever the focus is
- extra/zoomable, since dragging the picture paints it
