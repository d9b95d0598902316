# A Feather Takes Shape

A flat feather is made inside a tube. Here barbs bud on a ring of cells, travel round it and join the shaft in turn, while the same growth appears beside the ring, both in its tube and unrolled. Each finished feather unrolls and joins a fan. Once it's there, the tube's heading goes, and the line under the ring says that it has joined the fan. It's written in Stet, and needs a browser that has WebGPU.

    stet run    # serves it at http://127.0.0.1:8080

- **Paint** washes, bars, chevrons, spots, eyes and brush strokes on the ring. A faint forecast shows what a touch would do.
- **Feed** the bird to widen the vane and refill its pigment, or let it go hungry for a fault bar. Hungry narrows the vane just as Lean does, but supplies no pigment.
- **Match** a target. There are eleven after real birds, and then no end of invented ones. You can watch the bird do it, be guided move by move, or go solo, and you can pause, step and rewind. The score compares outline, colors and fault bars, but not how pale a color is.
- **Point** at a speck on either flat feather to see the ring at the moment that made it.
- **Spread the fan.** It holds your last 15 feathers, which are kept between visits, and the bird's last 15. The bird starts with five. Each is kept as its moves, and regrown by today's rules. The dotted line from the ring to the tube shows only while the fan is fully folded.

## Its rules

| Rule | Proved | Only tested |
|-|-|-|
| Every speck comes from exactly one place and moment on the ring. | Specks pair off one to one with places and moments. Growing and making moves never change what has already grown. In a finished feather, every strand of every barb runs unbroken to the shaft. | That a speck is drawn where it belongs, and that pointing at it finds it. |
| Pigment used never exceeds pigment supplied. | At every moment, the pigment in the feather and the store comes to no more than the first store and the rations fed so far, and the store is never negative. Each colored cell of a row gets a full dose, or at least a 96th of what the row may draw, rounded down. | How much a row may draw, that food refills the store, and so when colors fade. |
| Hunger marks all the barbs that are forming at the time. | A speck is starved if, and only if, the bird was hungry at the moment that made it. | That starved specks show as a pale bar. |
| Less food never makes the vane wider, and Hungry narrows it exactly as Lean does. | Of any two birds, if one has had no more food than the other at every moment so far, its vane has no more cells on a side, whatever was painted. Hungry and Lean count as equal, below Fed and then Feast, so they give the same widths. | The widths themselves, and so that more food does widen the vane. That the vane is drawn as wide as it grew. |
| Every target is made from moves that the player can also make. | A target's feather is what a new follicle grows from its list of moves. For any move, a solo player's choice of food, or of a tool and a place, does just the same to the follicle. | That a player can make each move at its moment, and so grow the first 40 targets exactly. One target is also matched through the page's own buttons. |

It's also proved that a feather that's added to the fan goes in as its newest, and that one of the bird's never pushes out one of yours. The proofs speak of calls that return, and don't rule out a panic.

The shapes of the pulses, the score, the guide, rewinding, saving, the captions and all of the drawing are only tested. The page's tests look at the picture on a software GPU. It hasn't been tried on a real one.

    stet prove --thorough
    stet test --thorough --scripts

## The code

It's all in site/src.

- rules/ has the world, with no drawing in it. Read ring.stet, row.stet and follicle.stet first. game.stet adds time, modes and the fan.
- scene/ draws it, starting from scene.stet. There are no images. Every feather, rolled or flat, is drawn barb by barb by plume.stet, in a pose from pose.stet.
- panels/ has the controls and captions, play.stet the page's state, and app.stet the loop over frames.

The page uses Stet's look, icons, tooltips, dialog and shortcuts. It leaves out these parts:

- tabs, since the modes share one picture and have no panels
- menus, since a plain select is enough for the pace
- toasts, since a result has to stay under the ring until you move on
- extra/undo, since Rewind goes back by time and not by move, and regrows the feather from its moves
- extra/zoomable, since dragging the picture paints it
