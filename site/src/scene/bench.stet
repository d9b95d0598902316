// The three things that stand side by side: the tube, the same growth unrolled, and the target.
import graphics { RenderPass }
import shading { smoothstep, vec2 }
import ../rules/follicle { Cue }
import ../rules/game { Game }
import ../rules/ring { Place }
import ./colors
import ./hatching { Hatching }
import ./ink { Mark }
import ./layout { Layout }
import ./plume { Plume }
import ./pose { Pose }
import ./tube

// What a forecast depends on. It may include a move that the player is only thinking of.
data Outlook { edition: Int, considered: Cue? }

// Each plume is kept until there's something else for it to show. `misses` is none unless they're
// to be marked.
pub type Bench {
  growing: Plume,
  outlook: Outlook,
  wanted: Plume,
  number: Int,
  misses: Hatching? = none,
}

pub fn Bench.new(game: Game) -> Bench {
  Bench {
    growing: Plume(game.unrolled().forecast()),
    outlook: Outlook { edition: game.edition, considered: none },
    wanted: Plume(game.target.feather),
    number: game.number,
  }
}

pub fn Bench.follow(edit self, game: Game, aimed: Place?, shows_misses: Bool) {
  outlook = Outlook { edition: game.edition, considered: consider(game, aimed) }
  if @outlook != outlook {
    var imagined = copy game.unrolled()
    if outlook.considered is some(cue) { imagined.make(cue.move) }
    (@growing, @outlook, @misses) = (Plume(imagined.forecast()), outlook, none)
  }

  if @number != game.number {
    (@wanted, @number) = (Plume(game.target.feather), game.number)
  }

  if not shows_misses or game.rework is none {
    @misses = none
  } else if @misses is none {
    @misses = Hatching(game.unrolled().feather, game.target.feather)
  }
}

fn consider(game: Game, aimed: Place?) -> Cue? {
  Cue { moment: try game.unrolled().now(), move: game.pulse_at(try aimed) }
}

// `landing` is where the feather in the tube will go when it's finished.
pub fn Bench.draw(
  self,
  edit pass: RenderPass,
  game: Game,
  board: Layout,
  time: F32,
  landing: Pose?,
) {
  (grown, sheath) = (F32(game.grown()), sheath_opacity(game))
  ghost: F32 = if @outlook.considered is none { 0.17 } else { 0.4 }
  @wanted.draw(edit pass, board.swaying(board.target_x, time))
  held = board.swaying(board.feather_x, time)
  if game.rework is not none {
    @growing.draw(edit pass, held)
    if @misses is some(marks) { marks.draw(edit pass, held, board.pixel) }
    return
  }

  @growing.draw(edit pass, held, grown, ghost)
  if not game.has_reached_fan() {
    @growing.draw(edit pass, tube.pose_in(board, time, F32(game.seconds_finished), landing), grown)
    tube.draw_sheath(edit pass, board, grown, sheath)
    ink.draw(edit pass, tube.collar_marks(board, grown, game.follicle.signals(), sheath))
  }
}

// A line leads from the ring to its place in the tube, and on across the present moment. It goes
// as soon as the fan starts to spread, since that pushes what it points at out of sight.
pub fn leader(game: Game, board: Layout) -> List<Mark> {
  if not board.is_fan_folded { return [] }
  collar = tube.collar(board, F32(game.grown()))
  elbow = vec2(board.slider_x(), collar.y)
  far_end = vec2(board.target_x + 60 * board.scale, collar.y)
  color = colors.blood.with_alpha(sheath_opacity(game))
  ink.dotted(elbow, board.face.center, color) + ink.dotted(elbow, far_end, color)
}

// The sheath crumbles away once the feather is finished.
fn sheath_opacity(game: Game) -> F32 { smoothstep(0.8, 0, F32(game.seconds_finished)) }
