// The server's time in a scene, which starts at 09:00 on 1 March 2027, in UTC.
import time
import server/scenarios { checkpoint, move_clock, wait }

pub fn march(day: Int, clock: Str = "06:00") -> Moment {
  time.parse("2027-03-{day.zero_pad(2)}T{clock}:00Z") else panic("that's no time")
}

fn time_until(at: Moment) -> Duration { at - Moment.from_ms(checkpoint().at) }

pub fn wait_until(at: Moment) { wait(time_until(at)) }

// The next request arrives at `at`, before the server has noticed that a plan is due.
pub fn jump_to(at: Moment) { move_clock(time_until(at)) }
