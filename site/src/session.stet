// The open valley, the trip across it, and all that a player can do to them.
import extra/undo
import ./compass { Direction }
import ./course { Course }
import ./solver { Hint, is_dead_end, is_shortest_way, search_limit }
import ./trip { Trip }
import ./valley { Refusal, Valley, forecast_matches_play, moved, only_slides, played }

pub const farthest_look = 7

// The history holds only routes, so nothing in it can bring back another valley.
pub type Session {
  pub readonly course: Course,
  pub readonly trip: Trip,
  pub readonly moves_ahead: Int = 0,
  pub readonly hint: Hint? = none,
  pub readonly awaits_advice: Bool = false,
  pub readonly refusal: Refusal? = none,
  history: undo.History<List<Direction>>,
}
  claim 0 <= @moves_ahead <= farthest_look
  claim @history.max_steps > 0
  // The trip is always one of the open valley.
  claim @trip.start == @course.start()
  // A hint or a refusal never outlasts the position that it's true of.
  claim if @hint is some(advice) { is_right_for(advice, @trip) }
  claim @refusal is none or any way: Direction { @trip.valley.refusal(way) == @refusal }
  // A hint in one of the twelve comes at once, and never gives up.
  claim @course is :made(_) or (not @awaits_advice and @hint != :cannot_tell)
  claim every method except [open_course] { @course == old @course }

spec fn is_right_for(advice: Hint, trip: Trip) -> Bool {
  match advice {
    :go(way, moves_left) => any route: List<Direction> {
      is_shortest_way(trip.valley, route) and route.first() == way and route.size == moves_left
    }
    :go_back(moves) => 0 < moves <= trip.route.size and every back in 0..=moves {
      played(trip.start, trip.route[..trip.route.size - back]) is some(earlier)
        and is_dead_end(earlier) == (back < moves)
    }
    :cannot_tell => true
  }
}

// A hint stays with its trip, so one that arrives late can't be taken for another's.
pub type Advice { trip: Trip, hint: Hint? }
  claim if @hint is some(given) {
    is_right_for(given, @trip)
  } else {
    @trip.valley.is_home() or is_dead_end(@trip.start)
  }

// With a limit, this is for a made valley, and may take seconds.
pub fn advise(trip: Trip, limit: Int? = search_limit) -> Advice {
  proved require if limit is some(most) { most >= 10_000 }
  claim result.trip == trip and (limit is not none or result.hint != :cannot_tell)

  positions = trip.positions()
  prove positions[positions.size - 1 - trip.route.size] == trip.start
  Advice { trip, hint: solver.hint(positions, limit: limit) }
}

// Opens a valley, and makes the moves of a route for as long as the rules allow them.
pub fn Session.new(course: Course, route: [Direction]) -> Session {
  claim result.course == course and result.trip.has_followed(route)
  claim played(course.start(), route) is none or result.trip.route == route
  claim result.is_settled()
  claim result.can_undo() == (result.trip.route.size > 0)

  trip = Trip.along(course.start(), route)
  var history = undo.History<List<Direction>>.new()
  for turn in 0..trip.route.size { history.record(route[..turn]) }

  Session { course, trip, history }
}

pub fn Session.can_undo(self) -> Bool { @history.can_undo() }

// The valley for the canvas to draw. It's what any slides of that number would really make.
pub fn Session.shown_valley(self) -> Valley {
  claim result.sled == @trip.valley.sled and result.sun == @trip.valley.sun.after(@moves_ahead)
  claim every route: List<Direction> {
    if route.size == @moves_ahead
        and only_slides(@trip.valley, route)
        and played(@trip.valley, route) is some(real) {
      result.foretells(real)
    }
  } by {
    forecast_matches_play(@trip.valley, route)
  }

  @trip.valley.forecast(@moves_ahead)
}

// Resumes the trip that a valley has saved. If that's the one being played, its history is kept.
pub fn Session.open_course(edit self, course: Course, saved: [Direction]) {
  claim @course == course and @trip == Trip.unfinished(course.start(), saved)
  claim if course == old @course and @trip == old @trip {
    identical(self, old self)
  } else {
    @can_undo() == (@trip.route.size > 0) and @is_settled()
  }

  route = Trip.unfinished(course.start(), saved).route
  if course != @course or route != @trip.route { self = Session(course, route) }
}

pub fn Session.steer(edit self, direction: Direction) -> Bool {
  spec before = old @trip
  claim result == before.valley.can_move(direction)
  claim @trip.valley == moved(before.valley, direction)
  claim if result { @trip.route == before.route + [direction] } else { @trip == before }
  claim result or identical(@history, old @history)
  claim @refusal == before.valley.refusal(direction) and @hint is none and @moves_ahead == 0

  @settle()
  @refusal = @trip.valley.refusal(direction)
  if @refusal is not none { return false }
  @history.record(@trip.route)
  @trip.move(direction)
}

pub fn Session.undo(edit self) {
  claim @is_settled()
  claim (old self).can_undo() or @trip == old @trip

  var route = copy @trip.route
  @history.undo(edit route)
  @replay(route)
}

// This is a step in the history, so a slip of the finger can be undone.
pub fn Session.restart(edit self) {
  claim @trip.route.is_empty() and @trip.valley == (old @trip).start and @is_settled()
  claim if (old @trip).route.is_empty() { identical(@history, old @history) }

  if not @trip.route.is_empty() { @history.record(@trip.route) }
  @replay([])
}

// At a dead end, asking a second time takes the advice and goes back. In a made valley, the hint
// comes later, by `take_advice`.
pub fn Session.ask_for_hint(edit self) {
  spec before = old @trip
  claim if old @hint is some(:go_back(moves)) {
    @trip.route == before.route[..before.route.size - moves]
      and not is_dead_end(@trip.valley)
      and @is_settled()
  } else {
    @trip == before
      and identical(@history, old @history)
      and (@hint is not none
        or @awaits_advice
        or before.valley.is_home()
        or is_dead_end(before.start))
  }

  if @hint is some(:go_back(moves)) {
    @go_back(moves)
  } else {
    @settle()
    if @course is :made(_) {
      @awaits_advice = true
    } else {
      @hint = advise(@trip, limit: none).hint
    }
  }
}

pub fn Session.take_advice(edit self, advice: Advice) {
  claim if old @awaits_advice and advice.trip == old @trip {
    identical(self, Session { ..old self, hint: advice.hint, awaits_advice: false })
  } else {
    identical(self, old self)
  }

  if not @awaits_advice or advice.trip != @trip { return }
  @hint = advice.hint
  @awaits_advice = false
}

pub fn Session.look_ahead(edit self, count: Int) {
  claim identical(self, Session { ..old self, moves_ahead: count.clamp(0, farthest_look) })

  @moves_ahead = count.clamp(0, farthest_look)
}

// However many moves it takes off, this is one step in the history.
fn Session.go_back(edit self, moves: Int) {
  kept: List<Direction> = @trip.route[..@trip.route.size - moves]
  @history.record(@trip.route)
  @replay(kept)
}

fn Session.replay(edit self, route: [Direction]) {
  @settle()
  @trip = Trip.along(@trip.start, route)
}

// Drops what's only true of this position, before the trip changes.
fn Session.settle(edit self) {
  @refusal = none
  @hint = none
  @awaits_advice = false
  @moves_ahead = 0
}

spec fn Session.is_settled(self) -> Bool {
  @refusal is none and @hint is none and not @awaits_advice and @moves_ahead == 0
}

fn steered_and_undone(session: Session, direction: Direction) -> Trip? {
  var after = session
  _ = after.steer(direction)
  after.undo()
  after.trip
}

fn restarted_and_undone(session: Session) -> Trip? {
  var after = session
  after.restart()
  after.undo()
  after.trip
}

fn gone_back_and_undone(session: Session) -> Trip? {
  var after = session
  after.ask_for_hint()
  after.undo()
  after.trip
}

// Undo straight after a move, a restart or going back gives exactly the trip from before it.
pub proof fn undo_takes_back(session: Session, direction: Direction) {
  claim if session.trip.valley.can_move(direction) {
    steered_and_undone(session, direction) == session.trip
  }

  claim if session.trip.route.size > 0 { restarted_and_undone(session) == session.trip }
  claim if gone_back_and_undone(session) returns trip {
    session.hint is not some(:go_back(_)) or trip == session.trip
  }
}
