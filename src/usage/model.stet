// What each household really uses. This knows nothing of registers or faults.
pub module

import math { tau }
import random
import time
import extra/perlin
import town/streets { Count, Point }

// A typical household's units in a month. The limit keeps the arithmetic in floats exact to a unit.
pub type Typical = Int where 1 <= it <= 1_000_000_000_000, "must be from 1 to 10^12"

// Usage is the typical amount times each of these factors. At their highest they multiply to
// 1.87 * 1.1 * 1.5 * 1.15 * 1.03 * 31 / 30.44 = 3.73, which has to stay below `peak_factor`.
const neighbourhood_doublings = 0.9
const household_spread = 0.1
const mean_summer_swing = 0.2
const summer_swing_spread = 0.3
const weather_spread = 0.15
const monthly_spread = 0.03
pub const peak_factor = 4

const days_per_year = 365.2425
const days_per_month = days_per_year / 12.0
const midsummer_day = 200.0  // 19 July

// The weather is noise in space and time, where a day counts as this far.
const weather_metres_per_day = 12.0

pub type Model {
  pub readonly typical: Typical,
  level: perlin.Noise,
  summer_swing: perlin.Noise,
  weather: perlin.Noise,
  household_seed: u64,
}

pub fn Model.new(seed: u64, typical: Typical) -> Model {
  Model {
    typical,
    level: perlin.Noise { grid_spacing: 900.0, seed, octaves: 2, gain: 0.3 },
    summer_swing: perlin.Noise { grid_spacing: 1200.0, seed: seed +% 1 },
    weather: perlin.Noise { grid_spacing: 1800.0, seed: seed +% 2 },
    household_seed: seed,
  }
}

// Returns what the meter at `home` uses from each date to the next, which are a month apart. It's
// never 0, or a working meter would look stuck.
pub fn Model.consumption(self, meter: Count, home: Point, dates: [time.Date]) -> List<Int> {
  require dates.size >= 1
  claim result.size == dates.size - 1
  claim every amount in result { 1 <= amount <= peak_factor * @typical }

  var rng = random.stream(@household_seed, meter)
  neighbourhood = F64(2).pow(neighbourhood_doublings * @level.sample(home.east, home.north))
  daily = F64(@typical) / days_per_month * neighbourhood * near_one(edit rng, household_spread)

  // Most neighbourhoods peak in summer, and a few peak mildly in winter.
  swing = mean_summer_swing + summer_swing_spread * @summer_swing.sample(home.east, home.north)

  var amounts = List<Int>()
  for at in 1..dates.size {
    days = F64(time.days_between(dates[at - 1], dates[at]))
    middle = F64(dates[at].day_number()) - days / 2.0
    season = 1.0 + swing * (tau * (middle - midsummer_day) / days_per_year).cos()
    weather = 1.0
      + weather_spread * @weather.sample_3d(home.east, home.north, middle * weather_metres_per_day)
    exact = daily * days * season * weather * near_one(edit rng, monthly_spread)
    amount = exact.ceil().to_int(1, peak_factor * @typical)
      else panic("the factors are positive, and their product is below the peak")
    amounts.push(amount)
  }

  amounts
}

fn near_one(edit rng: random.Rng, spread: F64) -> F64 { 1.0 + spread * (2.0 * rng.float() - 1.0) }
