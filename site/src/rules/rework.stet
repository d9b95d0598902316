// A finished feather that's open for changes. It's grown afresh from its moves after each one.
must only panic explicitly

import extra/undo { History }
import ./draft { Change, Draft, Gesture, Way }
import ./follicle { Cue, Follicle, Move, replay, replay_into }
import ./ring { Tick }

// All that a player can do to it. The first two only look.
pub type Request = go_to(Tick) | choose(Int) | change(Change) | add(Move) | undo

// What Undo brings back. `chosen` is a gesture's id, and `moment` is the one that the ring shows.
pub data Sheet { draft: Draft, chosen: Int? = none, moment: Tick = 0 }

// `grown` has the whole feather, and `ring` is the same follicle at the moment that's shown.
pub type Rework {
  pub readonly sheet: Sheet,
  pub readonly grown: Follicle,
  pub readonly ring: Follicle,
  opened: List<Cue>,
  history: History<Sheet> = History.new(max_steps: Size.largest()),
}
  claim @history.max_steps == Size.largest()
  claim @grown.feather.is_finished() and @grown.history == @sheet.draft.cues()
  claim @ring.now() == @sheet.moment
    and @ring.history == follicle.made_before(@grown.history, @sheet.moment + 1)

pub fn Rework.new(moves: [Cue]) -> Rework {
  claim if follicle.is_in_order(moves) { result.grown.history == moves }
  claim not result.is_changed()

  draft = Draft(moves)
  opened = draft.cues()
  Rework { sheet: Sheet { draft }, grown: replay(opened), ring: replay_into(opened, 0), opened }
}

pub fn Rework.is_changed(self) -> Bool { @grown.history.map(as_seen) != @opened.map(as_seen) }

// A wash or a bar is the same move wherever the ring was touched for it.
fn as_seen(cue: Cue) -> Cue {
  if cue.move is :paint(tool, _) and tool.shape.is_all_round() {
    return Cue { ..cue, move: :paint(tool, 0) }
  }

  cue
}

pub fn Rework.chosen(self) -> Gesture? { @sheet.gesture(try @sheet.chosen) }

fn Sheet.gesture(self, id: Int) -> Gesture? { @draft.gestures().first_where(it => it.id == id) }

// The id of the previous move or the next. Away from the chosen one, it goes by the moment shown.
pub fn Rework.neighbor(self, way: Way) -> Int? {
  here = if @chosen() is some(chosen) and chosen.first == @sheet.moment {
    (chosen.first, chosen.id)
  } else {
    (@sheet.moment, -1)
  }

  all = @sheet.draft.gestures()
  match way {
    :back => all.last_where(it => (it.first, it.id) < here)?.id
    :on => all.first_where(it => (it.first, it.id) > here)?.id
  }
}

pub fn Rework.allows(self, request: Request) -> Bool {
  match request {
    :change(change) => @sheet.chosen is some(id) and @sheet.draft.allows(id, change)
    :undo => @history.can_undo()
    else => true
  }
}

pub fn Rework.apply(edit self, request: Request) {
  claim if request is :go_to(_) | :choose(_) or not old @allows(request) {
    identical(@grown, old @grown) and identical(@sheet.draft, old @sheet.draft)
  }

  claim if request is :change(change) and old @allows(request) {
    old @sheet.chosen is some(id)
      and draft.has_changed(old @sheet.draft.lines, @sheet.draft.lines, id, change)
  }

  claim if request is :add(move) {
    @sheet.chosen is some(id)
      and @sheet.draft.lines
        == old @sheet.draft.lines + [draft.Line { id, cue: Cue { moment: @sheet.moment, move } }]
      and @sheet.moment == old @sheet.moment
  }

  claim if request is :change(_) | :add(_) and old @allows(request) {
    identical(@history, recorded(old @history, old @sheet))
  }

  claim if request == :undo { identical(@sheet, undone(old @history, old @sheet)) }

  if not @allows(request) { return }
  var sheet = copy @sheet
  if request is :change(_) | :add(_) { @history.record(sheet) }
  match request {
    :go_to(moment) => sheet.moment = moment
    :choose(id) => sheet.choose(id)
    :change(change) => if sheet.chosen is some(id) {
      sheet.draft.change(id, change)
      sheet.choose(id)
    }
    :add(move) => sheet.chosen = sheet.draft.add(Cue { moment: sheet.moment, move })
    :undo => @history.undo(edit sheet)
  }

  cues = sheet.draft.cues()
  if cues != @grown.history { @grown = replay(cues) }
  (@ring, @sheet) = (replay_into(cues, sheet.moment), sheet)
}

// Goes to a move, or chooses none if it has gone.
fn Sheet.choose(edit self, id: Int) {
  found = @gesture(id)
  (@chosen, @moment) = (found?.id, found?.first else @moment)
}

// ## Undo

pub proof fn undo_takes_back_one_change(before: Rework, request: Request) {
  spec back = after(after(before, request), :undo)

  require request is :change(_) | :add(_) and before.allows(request)

  claim identical(back.sheet, before.sheet)
}

fn recorded(take history: History<Sheet>, sheet: Sheet) -> History<Sheet> {
  history.record(sheet)
  history
}

fn undone(take history: History<Sheet>, take sheet: Sheet) -> Sheet {
  history.undo(edit sheet)
  sheet
}

fn after(take open: Rework, request: Request) -> Rework {
  open.apply(request)
  open
}
