// What the laws need to see of an interpreter's private state. Only laws and claims use these.

part of wheelstream

// The gesture under way goes this way, as did its latest motion.
internal spec fn Interpreter.is_following(self, last: Motion) -> Bool {
  @state is :active(active)
    and active.last == last
    and active.pace.is_settled_at(last)
    and active.track.direction == last.direction()
}

// Any gesture under way has had only this motion.
spec fn Interpreter.has_just_begun(self, first: Motion) -> Bool {
  :active(active) = @state else return true
  active.last == first
    and active.pace.is_settled_at(first)
    and (first.hint == :momentum or active.pace.has_never_slowed())
    and active.track.slip_to_make_up == 0
    and active.track.mark.steps == 0
    and if @mode == :paging and first.hint != :momentum and active.track.source != :wheel {
      active.track.steps
        == if active.track.distance - active.track.mark.distance >= @step_size { 1 } else { 0 }
    }
}

// How many steps the gesture under way has taken in paging mode.
internal spec fn Interpreter.pages(self) -> Int { @current_track()?.pages(@mode) else 0 }

internal spec fn Interpreter.has_never_slowed(self) -> Bool {
  @state is :active(active) and active.pace.has_never_slowed()
}

// The latest motion went this way, and this many suspected notches took no step.
internal spec fn Interpreter.owes(self, steps: Int, direction: Direction) -> Bool {
  @state is :active(active) and active.missed == steps and active.last.direction() == direction
}

internal fn Interpreter.current_pace(self) -> Pace? {
  if @state is :active(active) { active.pace } else { none }
}

internal fn Interpreter.is_in_tail(self) -> Bool { @state is :active(active) and active.is_tail }

// Whether a tremor or a slip from before a change of settings may yet be part of a new gesture.
internal fn Interpreter.has_stale_lead(self) -> Bool {
  match @state {
    :idle => false
    :drifting(drift) => drift.is_stale()
    :active(active) => active.track.mark.stale_slip > 0
  }
}

// The most distance that has been sent and could yet earn smooth steps.
internal spec fn Interpreter.unspent(self) -> Int {
  match @state {
    :idle => 0
    :drifting(drift) => drift.unspent()
    :active(active) => active.track.unspent(@step_size)
  }
}

// The distance that an update's steps are worth, unless they're a wheel's.
internal spec fn Interpreter.spent(self, update: Update) -> Int {
  if update.gesture?.source == :wheel { 0 } else { update.steps.abs() * @step_size }
}
