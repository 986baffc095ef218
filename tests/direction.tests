import wheelstream { Direction, Mode, Options }
import ./streams { Stream, heading, paging, stream }

test "a clear reversal begins a new gesture" {
  there_and_back = stream().vertical([9.0, 41.0, -8.0, -35.0])
  expect there_and_back.causes() == [:pause, :reversal]
  expect there_and_back.pages() == [1, -1]
}

test "the old direction's fraction counts neither for a reversal nor against it" {
  leftover = each(1.0, 21.0, 39.0)
  expect stream().vertical([7.0, 33.0, leftover, -11.0, -28.0, -1.0]).steps() == [0, 1, 0, 0, 0, -1]
}

test "a fraction that a reversal dropped doesn't come back with the old direction" {
  expect stream().vertical([9.0, 30.0, -11.0, 25.0]).pages() == [0, 0, 0]
}

test "a slow reversal keeps the distance that showed it to be one" {
  gestures = stream().vertical([9.0, 41.0]).vertical([-2.0; 5]).gestures()
  expect gestures.map(gesture => gesture.distance) == [50.0, -10.0]
}

test "a slip in the middle of a swipe doesn't turn a second page" {
  expect stream().vertical([9.0, 41.0, -7.0, 45.0, -3.0, -4.0, 50.0]).pages() == [1]
}

test "fingers that tremble mostly sideways don't creep" {
  (forth, back) = each((3.0, -3.0), (10.0, 10.0))
  tremble = List.filled_by(200, n => if n % 2 == 0 { (forth, 1.0) } else { (back, -1.0) })
  gestures =
    stream().vertical([5.0, 15.0]).moves(tremble).gestures(Options { mode: each(Mode.all) })
  expect gestures.map(gesture => (gesture.direction, gesture.distance, gesture.steps))
    == [(:down, 21.0, 0)]
}

test "a swipe that curves stays on its axis" {
  curve = stream().moves([(1.0, 9.0), (10.0, 35.0), (30.0, 20.0), (45.0, 2.0), (50.0, -12.0)])
  expect curve.gestures().map(gesture => (gesture.direction, gesture.distance)) == [(:down, 66.0)]
}

test "drifting back along a curve doesn't make a later reversal jump" {
  curve = stream().vertical([9.0, 41.0]).moves([(30.0, -10.0); 20])
  expect curve.vertical([-1.0]).pages() == [1]
  expect curve.vertical([-1.0; 8]).gestures().map(gesture => gesture.distance) == [50.0, -8.0]
}

test "only 8 pixels of a drift back along a curve have to be made up" {
  curve = stream().vertical([9.0, 41.0]).moves([(30.0, -10.0); 20])
  expect curve.vertical([20.0]).gestures().map(gesture => gesture.distance) == [62.0]
}

test "a wobble as the fingers land doesn't lock out the swipe" {
  gestures = stream().moves([(4.0, 1.0), (1.0, 5.0), (0.0, 15.0), (2.0, 40.0)]).gestures()
  expect gestures.map(gesture => (gesture.cause, gesture.direction, gesture.steps))
    == [(:pause, :right, 0), (:turn, :down, 1)]
}

test "a tremor the other way doesn't count against a swipe" {
  expect stream().vertical([2.0, -9.0, -31.0]).gestures().map(gesture => gesture.distance)
    == [-40.0]
}

type Leftover = Int where 0 <= it <= 39
type Pixels = Int where 1 <= it <= 7

test "a reversal that adds up from small events has their distance, and just its steps" (
  leftover: Leftover,
  back: List<Pixels>,
  is_fading: Bool,
) {
  there = if is_fading { stream().swipe(20.0) } else { stream().vertical([9.0, 31.0]) }
  before = there.vertical([F64(leftover)])
  gestures = before.vertical(back.sorted().map(size => -F64(size))).gestures()
  expect gestures[0].distance == before.events.sum(event => event.y)
  expect gestures[1..].map(gesture => (gesture.cause, gesture.distance, gesture.steps))
    == if back.sum() < 8 { [] } else { [(:reversal, -F64(back.sum()), -back.sum() / 40)] }
}

test "a tremor doesn't count against a swipe that starts slowly" {
  expect stream().vertical([2.0, -4.0, -36.0]).pages() == [-1]
}

test "nothing that went the other way counts against a swipe, however little" (back: List<Pixels>) {
  (x, y) = each((0.0, 1.0), (0.0, -1.0), (1.0, 0.0), (-1.0, 0.0))
  sizes = back.sorted().map(size => F64(size)) + [8.0]
  for halves in 0..20 {
    there = stream().moves(List.filled(halves, (-0.5 * x, -0.5 * y)))
    gestures = there.moves(sizes.map(size => (size * x, size * y))).gestures()
    expect gestures.last()?.distance == (x + y) * sizes.sum()
  }
}

test "a diagonal drag that goes back the way it came has reversed" {
  expect stream().moves([(19.0, 20.0); 9]).moves([(-20.0, -19.0); 30]).pages() == [1, -1]
}

type Speed = Int where 1 <= it <= 80

test "turning back to within 30 degrees begins a new gesture, from any heading" (speed: Speed) {
  length = each(5, 30)
  for degrees in 0..360 by 2 {
    there = stream().moves(List.filled(length, heading(degrees, 1.0)))
    for turn in [150, 165, 178, 180, 182, 195, 210] {
      (x, y) = heading(degrees + turn, F64(speed))
      distances = there.moves([(x, y); 60]).gestures().map(gesture => gesture.distance.abs())
      expect (degrees, turn, distances.size) == (degrees, turn, 2)
      expect distances[1] >= 30.0 * max(x.abs(), y.abs())
    }
  }
}

// A swipe that starts downward, curves to this angle, and coasts that way in whole pixels.
fn hook(degrees: Int, kept: F64) -> Stream {
  var amounts = List<(F64, F64)>(), x = 0.0, y = 0.0
  for frame in 0..600 {
    speed = 60.0 * kept.powi(max(frame - 6, 0))
    (right, down) = heading(degrees * min(frame, 6) / 6, speed)
    amounts.push(((x + right).trunc() - x.trunc(), (y + down).trunc() - y.trunc()))
    x += right
    y += down
  }

  stream().moves(amounts)
}

test "the tail of a swipe that hooks back a little isn't a reversal" {
  expect hook(112, 0.985).pages() == [1]
}

type Loss = Int where 10 <= it <= 100

test "a swipe turns one page, however it curves short of going back" (thousandths: Loss) {
  for degrees in -125..=125 {
    expect (degrees, hook(degrees, 1.0 - F64(thousandths) / 1000.0).pages().filter(n => n != 0))
      == (degrees, [1])
  }
}

// The direction, distance and pages of each gesture, when these amounts end in a move to the right.
fn then_right(amounts: [F64], step_size: F64 = 40.0) -> List<(Direction, F64, Int)> {
  gestures = stream().vertical(amounts).horizontal([20.0]).gestures(Options { ..paging, step_size })
  gestures.map(gesture => (gesture.direction, gesture.distance, gesture.steps))
}

test "the axis locks at 16 pixels" {
  expect then_right([5.0, 10.0]) == [(:down, 15.0, 0), (:right, 20.0, 0)]
  expect then_right([5.0, 11.0]) == [(:down, 16.0, 0)]
}

test "the axis locks at the first step, if that comes sooner" {
  expect then_right([4.0, 6.0], step_size: 10.0) == [(:down, 10.0, 1)]
  expect then_right([4.0, 6.0], step_size: 11.0) == [(:down, 10.0, 0), (:right, 20.0, 1)]
}
