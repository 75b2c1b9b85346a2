// What each household really uses. This knows nothing of registers or faults.
pub module

import math { tau }
import random
import time
import extra/perlin
import town/calendar
import town/streets { Count, Point }

// A typical household's units in a month. The limit keeps the arithmetic in floats exact to a unit.
pub type Typical = Int where 1 <= it <= 1_000_000_000_000, "must be from 1 to 10^12"

// Usage is the typical amount times each of these factors. `Model.consumption` proves that
// together they can't go above `peak_factor`.
const neighbourhood_doublings = 0.9
const household_spread = 0.1
const mean_summer_swing = 0.2
const summer_swing_spread = 0.3
const weather_spread = 0.15
const monthly_spread = 0.03
pub const peak_factor = 4

const days_per_year = 365.2425
const days_per_month = days_per_year / 12.0
const midsummer_day = 200.0  // 19 July

// The weather is noise in space and time, where a day counts as this far.
const weather_metres_per_day = 12.0

pub type Model {
  pub readonly typical: Typical,
  level: perlin.Noise,
  summer_swing: perlin.Noise,
  weather: perlin.Noise,
  household_seed: u64,
}

pub fn Model.new(seed: u64, typical: Typical) -> Model {
  Model {
    typical,
    level: perlin.Noise { grid_spacing: 900.0, seed, octaves: 2, gain: 0.3 },
    summer_swing: perlin.Noise { grid_spacing: 1200.0, seed: seed +% 1 },
    weather: perlin.Noise { grid_spacing: 1800.0, seed: seed +% 2 },
    household_seed: seed,
  }
}

// Returns what the meter at `home` uses from each date to the next, which are a month apart. It's
// never 0, or a working meter would look stuck.
pub fn Model.consumption(self, meter: Count, home: Point, dates: [time.Date]) -> List<Int> {
  proved require dates.size >= 1 and calendar.is_monthly(dates)
  claim result.size == dates.size - 1
  claim every amount in result { 1 <= amount <= peak_factor * @typical }

  var rng = random.stream(@household_seed, meter)
  daily = daily_usage(@typical, @level.sample(home.east, home.north), random_wave(edit rng))
  climate = @summer_swing.sample(home.east, home.north)

  var amounts = List<Int>()
  for at in 1..dates.size {
    days = F64(time.days_between(dates[at - 1], dates[at]))
    middle = F64(dates[at].day_number()) - days / 2.0
    season = season_factor(climate, (tau * (middle - midsummer_day) / days_per_year).cos())
    weather = @weather.sample_3d(home.east, home.north, middle * weather_metres_per_day)
    amounts.push(monthly_usage(@typical, daily, days, season, weather, random_wave(edit rng)))
  }

  amounts
}

// Noise, a cosine or a random draw. The prover can't see the range of the first two, so that's
// checked as they're passed, with room for rounding.
type Wave = F64 where -1.000_001 <= it <= 1.000_001

fn random_wave(edit rng: random.Rng) -> Wave { 2.0 * rng.float() - 1.0 }

// A household's usage on an average day.
fn daily_usage(typical: Typical, neighbourhood: Wave, household: Wave) -> F64 {
  claim never panics except [two_to_the]
  claim is_daily_usage(result, typical)

  F64(typical) / days_per_month * two_to_the(neighbourhood_doublings * neighbourhood)
    * (1.0 + household_spread * household)
}

spec fn is_daily_usage(daily: F64, typical: Typical) -> Bool {
  0.014 * F64(typical) <= daily <= 0.0723 * F64(typical)
}

// The prover can't follow `pow` either, so its result is checked.
fn two_to_the(exponent: F64) -> F64 {
  proved require -1.0 <= exponent <= 1.0
  claim 0.5 <= result <= 2.0

  power = F64(2).pow(exponent)
  if not (0.5 <= power <= 2.0) { panic("that's from 2^-1 to 2^1") }
  power
}

// Most neighbourhoods peak in summer, and a few peak mildly in winter.
fn season_factor(climate: Wave, summer: Wave) -> F64 {
  claim 0.499 <= result <= 1.501

  1.0 + (mean_summer_swing + summer_swing_spread * climate) * summer
}

fn monthly_usage(
  typical: Typical,
  daily: F64,
  days: F64,
  season: F64,
  weather: Wave,
  luck: Wave,
) -> Int {
  proved require is_daily_usage(daily, typical), 28.0 <= days <= 31.0, 0.499 <= season <= 1.501
  claim never panics
  claim 1 <= result <= peak_factor * typical

  exact = daily * days * season * (1.0 + weather_spread * weather) * (1.0 + monthly_spread * luck)
  round_up(exact, typical)
}

fn round_up(exact: F64, typical: Typical) -> Int {
  proved require 0.1 * F64(typical) <= exact <= 3.999 * F64(typical)
  claim never panics
  claim 1 <= result <= peak_factor * typical

  exact.ceil().to_int(1, peak_factor * typical) else panic("that's proved to be in range")
}
