import ./drawing { Drawing }
import ./drawing_helpers { big, small }
import ./levels { levels }
import ./verdict { judge }

// `advance` takes one of the moves that are open, so that a random trip gets somewhere.
type Step = advance(u8) | steer(Direction) | undo | restart | hint | look(i8) | open(Bool) | reload

fn move_by_move(trip: Trip) -> List<Trip> {
  List.filled_by(trip.route.size + 1, moves => Trip.along(trip.start, trip.route[..moves]))
}

test "a session agrees with a plain stack of trips" (steps: [Step; 40]) {
  var session = Session(:level(1), []), number = 1
  var trips: List<Trip> = [Trip(levels[0].start())]
  var saved = Map<Int, Trip>()
  for step in steps {
    var next = copy trips[trips.size - 1]
    match step {
      :advance(choice) => {
        ways = Direction.all.filter(way => next.valley.can_move(way))
        if ways.is_empty() { continue }
        expect session.steer(ways[choice % ways.size]) and next.move(ways[choice % ways.size])
        trips.push(next)
      }
      :steer(way) => {
        _ = session.steer(way)
        if next.move(way) { trips.push(next) }
      }
      :undo => {
        session.undo()
        if trips.size > 1 { trips.pop() }
      }
      :restart => {
        session.restart()
        if next.route.size > 0 { trips.push(Trip(next.start)) }
      }
      :hint => {
        if session.hint is some(:go_back(moves)) {
          trips.push(move_by_move(next)[next.route.size - moves])
        }

        session.ask_for_hint()
      }
      :look(count) => session.look_ahead(count)
      :open(has_crate) => {
        chosen = if has_crate { 4 } else { 1 }
        saved[number] = next
        session.open_course(:level(chosen), saved.get(chosen)?.route else [])
        if chosen != number or next.valley.is_home() {
          left = saved.get(chosen) else Trip(levels[chosen - 1].start())
          trips = if left.valley.is_home() { [Trip(left.start)] } else { move_by_move(left) }
        }

        number = chosen
      }
      // Only the route is saved, so a restart or going back can no longer be undone.
      :reload => {
        session = Session(:level(number), next.route)
        trips = move_by_move(next)
      }
    }

    expect session.course == :level(number) and session.trip == trips.last()
    expect session.can_undo() == (trips.size > 1)
  }
}

test "undo takes back going back, then each move, and then a restart" {
  var session = Session(:level(1), [:north])
  session.restart()
  for way in [Direction.east, :north, :east, :west] { expect session.steer(way) }
  session.ask_for_hint()
  session.ask_for_hint()

  var routes = List<List<Direction>>()
  while session.can_undo() {
    session.undo()
    routes.push(session.trip.route)
  }

  expect routes[..2] == [[:east, :north, :east, :west], [:east, :north, :east]]
  expect routes[2..] == [[:east, :north], [:east], [], [:north], []]
}

fn made_session(rows: Str, point: Str, route: [Direction]) -> Session {
  :playable(made) = judge(Drawing.read(rows, point)).verdict else panic("it has no par")
  Session(:made(made), route)
}

test "a made valley's hint comes later, and is the one that the same level gives" (
  route: [Direction; 8],
) {
  var made = made_session(small, "e", []), level = Session(:level(1), [])
  for way in route { expect made.steer(way) == level.steer(way) }

  made.ask_for_hint()
  level.ask_for_hint()
  expect made.awaits_advice and made.hint is none and not level.awaits_advice
  made.take_advice(advise(made.trip))
  expect made.hint == level.hint and not made.awaits_advice
}

test "advice that comes after the sled has moved is dropped" {
  var session = made_session(small, "e", [])
  session.ask_for_hint()
  late = advise(session.trip)
  expect session.steer(:east) and not session.awaits_advice
  is_asked_again = each(false, true)
  if is_asked_again { session.ask_for_hint() }
  session.take_advice(late)
  expect session.hint is none and session.awaits_advice == is_asked_again
}

test "a hint that can't tell takes no moves off, however often it's asked" {
  var session = made_session(big, "n", [:west])
  for _ in 0..2 {
    session.ask_for_hint()
    session.take_advice(advise(session.trip))
    expect session.hint == :cannot_tell and session.trip.route == [:west]
  }
}
