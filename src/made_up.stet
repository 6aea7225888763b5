// Makes up a gauge's record: a river that is high in winter and low in summer, with storms.
import math { tau }
import random
import ./conversion { Reading }
import ./units { Height, Metres }

const mean_hours_between_storms = 200.0
const hours_to_rise = 9.0
const hours_to_fall = 40.0
const hours_in_year = 8766.0

// A storm adds the same amount to `falling` and `rising`, which fade at different rates. The runoff
// is the gap between them, so it climbs quickly and then recedes slowly.
pub type River {
  rng: random.Rng,
  now: Moment,
  next_storm: Moment,
  falling: F64 = 0.0,
  rising: F64 = 0.0,
}

pub fn River.new(seed: u64, start: Moment) -> River {
  River { rng: random.new(seed), now: start, next_storm: start }
}

// A seed gives the same storms however often the river is read.
pub fn River.read_at(edit self, time: Moment) -> Reading {
  require @now <= time

  while @next_storm <= time {
    @advance_to(@next_storm)
    runoff = (0.5 + 1.5 * wetness(@now)) * @exponential().pow(1.5)
    @falling += runoff
    @rising += runoff
    @next_storm += Duration.from_float_seconds(3600.0 * mean_hours_between_storms * @exponential())
      else panic("the wait is finite")
  }

  @advance_to(time)
  base = 0.01 + 0.25 * wetness(time)
  metres = Metres.from_float(0.3 + 1.4 * (base + @falling - @rising).sqrt(), :half_even)
    else panic("the runoff is finite and not negative")
  Reading { time, height: Height(metres) }
}

fn River.advance_to(edit self, time: Moment) {
  hours = (time - @now).float_seconds() / 3600.0
  @falling *= (-hours / hours_to_fall).exp()
  @rising *= (-hours / hours_to_rise).exp()
  @now = time
}

// A random number whose mean is 1, and which is now and then much larger.
fn River.exponential(edit self) -> F64 { -(1.0 - @rng.float()).ln() }

// From 1 at the start of February to 0 at the start of August.
fn wetness(time: Moment) -> F64 {
  hours = (time - Moment.epoch()).float_seconds() / 3600.0
  0.5 + 0.5 * (tau * (hours / hours_in_year - 1.0 / 12.0)).cos()
}
