// The time that the lots go by, which is the clock's with the pauses cut out. A lot only ever sees
// this time, so it can't tell a paused sale from one that never stopped.

// A pause that has ended. The countdown stood at `stood_at` until the clock showed `resumed_at`.
data Pause { stood_at: Moment, resumed_at: Moment }

// How far the countdown is behind the clock after this pause.
fn Pause.lag(self) -> Duration { @resumed_at - @stood_at }

pub type Countdown { pauses: List<Pause> = [], pub readonly paused_at: Moment? = none }
  claim every pause in @pauses {
    pause.stood_at <= pause.resumed_at <= (@paused_at else pause.resumed_at)
  }

  claim every j in 0..@pauses.size, i in 0..j {
    @pauses[i].stood_at <= @pauses[j].stood_at and @pauses[i].lag() <= @pauses[j].lag()
  }

// Whether no pause or resume has a later stamp than this.
pub spec fn Countdown.is_current_at(self, stamp: Moment) -> Bool {
  (@paused_at else stamp) <= stamp and every pause in @pauses { pause.resumed_at <= stamp }
}

pub fn Countdown.new() -> Countdown {
  // Until the first pause, it's the clock.
  claim every time: Moment {
    result.time_at(time) == time and result.clock_time(time) == time
  }

  Countdown {}
}

// The time that something with this stamp counts as having.
pub fn Countdown.time_at(self, stamp: Moment) -> Moment {
  (@paused_at else stamp) - (@pauses.last()?.lag() else 0s)
}

// What the clock shows when the countdown first reaches this time. A pause that's still under way
// is left out, since its length isn't known yet.
pub fn Countdown.clock_time(self, time: Moment) -> Moment {
  count = @pauses.partition_point(pause => pause.stood_at < time)
  if count == 0 { time } else { time + @pauses[count - 1].lag() }
}

// Returns false if it's already paused.
pub fn Countdown.pause(edit self, at: Moment) -> Bool {
  proved require @is_current_at(at)

  claim result == (old @paused_at is none) and @is_current_at(at)
  claim if result { @is_paused_from(old self, at) } else { self == old self }

  if @paused_at is not none { return false }
  @paused_at = at
  true
}

// Returns false if it isn't paused.
pub fn Countdown.resume(edit self, at: Moment) -> Bool {
  proved require @is_current_at(at)

  claim result == (old @paused_at is not none) and @is_current_at(at)
  claim if result { @is_resumed_from(old self, at) } else { self == old self }

  if @paused_at is none { return false }
  @pauses.push(Pause { stood_at: @time_at(at), resumed_at: at })
  @paused_at = none
  true
}

// The countdown stands where it was at this stamp, and no closing time has moved.
pub spec fn Countdown.is_paused_from(self, was: Countdown, at: Moment) -> Bool {
  @paused_at == at
    and (every stamp: Moment { @time_at(stamp) == was.time_at(at) })
    and every time: Moment { @clock_time(time) == was.clock_time(time) }
}

// The countdown runs on from where it stood, so no lot loses or gains any. A closing time that it
// had reached stays, and any other has moved by the pause's length.
pub spec fn Countdown.is_resumed_from(self, was: Countdown, at: Moment) -> Bool {
  began = was.paused_at else return false
  stood_at = was.time_at(began)
  @paused_at is none
    and (every stamp: Moment {
      if stamp >= at { @time_at(stamp) - stood_at == stamp - at }
    })
    and every time: Moment {
      @clock_time(time) == was.clock_time(time) + if time <= stood_at { 0s } else { at - began }
    }
}

// Bidders can trust a closing time that they're shown. It has run out exactly when the clock has
// reached it, or had when the pause began.
pub proof fn shown_time_is_true(countdown: Countdown, time: Moment, stamp: Moment) {
  require countdown.is_current_at(stamp)

  spec shown = countdown.clock_time(time)
  spec now = countdown.paused_at else stamp
  claim if countdown.time_at(stamp) >= time { now >= shown }

  // The exception is the last moment that a clock can show, in 18,000 years.
  claim if now >= shown and now + 1us > now { countdown.time_at(stamp) >= time }
}
