// Decides whether a silence that's longer than the pause was only a stall.
//
// Turning a page can keep a program too busy to take events. It then gets the missed frames as one
// event, which would turn another page if it began a gesture. A fresh swipe or a click can look the
// same, so an event only carries the gesture on if all three parts of README.md's rule hold:
//
// 1. The silence is short, and the movement hadn't slowed to a crawl: `Active.may_be_stalled`.
// 2. The event goes the way that the movement did: `Course.may_lead_to`.
// 3. It's as large as the missed frames would be: `Active.may_add_up_to`.
//
// Hinted momentum only needs the first. A known wheel's notch can pass all three, and the device
// then tells it apart.

part of active

const longest_stall = 1s

// What's left of a fade is what its present speed would cover in some time. That's seldom more
// than this, or than two fifths of the time that it has lasted.
const usual_reach = 400ms

// Movement with this far to go is more than a crawl, however large the steps are.
const most_at_rest = 40 * pixel

// A longer stall may outlast most of the fade, so its frames are taken to have come in this time.
const longest_merge = 400ms

// Whether a silence of this length may yet turn out to be a stall.
pub fn Active.may_be_stalled(self, silence: Duration, step_size: StepSize) -> Bool {
  silence <= longest_stall and @track.source != :wheel and not @is_crawling(step_size)
}

// Whether the next motion shows the silence before it to have been a stall.
pub fn Active.is_resumed_by(self, next: Motion, silence: Duration, step_size: StepSize) -> Bool {
  if not @may_be_stalled(silence, step_size) { return false }
  if next.hint == :momentum { return @is_carried_on_by(next) }
  next.hint == @last.hint and @course.may_lead_to(next) and @may_add_up_to(next, silence, step_size)
}

// Whether too little of the movement is left to take a step by itself.
fn Active.is_crawling(self, step_size: StepSize) -> Bool {
  reach_ms = max(usual_reach.ms(), @pace.coasted.ms() * 2 / 5)
  @course.level.speed < min(step_size, most_at_rest) / reach_ms
}

// Whether the frames that were missed in this silence could have sent a motion of this size. A new
// swipe starts from rest, so it's much smaller than either those or the momentum.
fn Active.may_add_up_to(self, next: Motion, silence: Duration, step_size: StepSize) -> Bool {
  before = @course.level
  level = Level.new(next.size(), silence)

  // The missed frames kept a quarter of the speed.
  is_merged = Level.new(next.size(), min(silence, longest_merge)).speed * 4 >= before.speed
  if @pace.fade is none { return is_merged or @course.is_start_of(next, step_size) }

  // Momentum that has only lost frames neither slips nor curves.
  is_steady = @course.strayed == 0 and next.direction() == @course.motion.direction()
  is_next_frame =
    is_steady and level.size > rounding_noise and before.size / 4 <= level.size <= before.size
  is_next_frame or (is_merged and not level.surges_over(before))
}

// What a stall is judged against: the way and the pace of the latest motion that wasn't a slip.
// Fingers can slip as they lift, and the momentum then goes the way that they went before.
type Course {
  motion: Motion,
  level: Level,
  // Whether it had a gap before it. If not, it may be many frames merged, and much slower.
  is_timed: Bool = true,
  // How far the slips since that motion add up to, whether they went back or aside.
  strayed: Int where 0 <= it < clear_change = 0,
}

// The course after one more motion. Fingers that have landed again haven't just slipped.
fn Course.after(self, next: Motion, level: Level, has_landed: Bool) -> Course {
  strayed = @strayed + next.size()
  is_slip = strayed < clear_change and next.size() < @level.size and not next.goes_with(@motion)
  if is_slip and not has_landed {
    Course { ..self, strayed }
  } else {
    Course { motion: next, level }
  }
}

// Whether frames that went on from here could add up to this motion. If they had curved to another
// direction, they'd have moved on both axes, which a wheel never does.
fn Course.may_lead_to(self, next: Motion) -> Bool {
  next.direction() == @motion.direction() or (next.keeps_near(@motion) and not next.is_straight())
}

// Whether a first event that could take a step was only the start of this motion. Its speed isn't
// known, so sizes have to tell. A fresh swipe starts small, and a wheel's next click is the same
// size, or double if two were merged.
fn Course.is_start_of(self, next: Motion, step_size: StepSize) -> Bool {
  first = @level.size
  if @is_timed or first < min(step_size, most_at_rest) { return false }
  is_double = (next.size() - 2 * first).abs() <= 2 * pixel
  is_two_clicks = is_double and next.hint is none and next.is_straight()
  next.size() * 2 >= first * 3 and not is_two_clicks
}
