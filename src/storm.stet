// A storm is a row of bars, each of which rains at a steady rate for the same number of minutes.
import ./grid { liters_per_mm, ticks_per_hour, ticks_per_minute }

pub const bar_count = 24
pub const max_rate = 300
pub const max_bar_minutes = 60

// A run goes on for this long after the last rain, to show the streets draining.
const draining_minutes = 60

pub type Bar = Int where 0 <= it < bar_count
pub type Rate = Int where 0 <= it <= max_rate  // in millimeters an hour
pub type BarMinutes = Int where 1 <= it <= max_bar_minutes

pub data Storm { rates: [Rate; bar_count], bar_minutes: BarMinutes }

pub type Preset = cloudburst | two_showers | all_day_rain | dry

pub fn Preset.storm(self) -> Storm {
  match self {
    :cloudburst => Storm.of([5, 15, 40, 75, 90, 55, 25, 10], 5)
    :two_showers => Storm.of([10, 45, 60, 20, 0, 0, 0, 0, 15, 60, 75, 30, 10], 5)
    :all_day_rain => Storm.of([5, 5, 10, 10, 15, 20, 25, 15, 10, 10, 5, 5], 45)
    :dry => Storm.of([], 5)
  }
}

// The bars after `first_rates` are dry.
pub fn Storm.of(first_rates: [Rate], bar_minutes: BarMinutes) -> Storm {
  require first_rates.size <= bar_count

  var storm = Storm { rates: [0; bar_count], bar_minutes }
  for bar, rate in first_rates { storm.rates[bar] = rate }
  storm
}

fn Storm.bar_ticks(self) -> Int { @bar_minutes * ticks_per_minute }

pub fn Storm.rate_at(self, tick: Size) -> Rate { @rates.get(tick / @bar_ticks()) else 0 }

// How many bars there are up to the last one that isn't dry.
pub fn Storm.bars_of_rain(self) -> Size {
  last = @rates.find_last_where(rate => rate > 0) else return 0
  last + 1
}

pub fn Storm.rain_minutes(self) -> Size { @bars_of_rain() * @bar_minutes }

pub fn Storm.run_ticks(self) -> Size { (@rain_minutes() + draining_minutes) * ticks_per_minute }

// The whole liters that fall on one square before this tick. Only the running total is rounded, so
// a drizzle of less than a liter a tick still adds up.
pub fn Storm.fallen_before(self, tick: Size) -> Size {
  var rate_ticks = 0
  for bar, rate in @rates {
    rate_ticks += rate * (tick - bar * @bar_ticks()).clamp(0, @bar_ticks())
  }

  rate_ticks * liters_per_mm / ticks_per_hour
}

pub fn Storm.fall_during(self, tick: Size) -> Size {
  @fallen_before(tick + 1) - @fallen_before(tick)
}

pub fn Storm.total_liters_per_square(self) -> Size { @fallen_before(@run_ticks()) }
