// What a town has where an option isn't given. The help repeats these in the comments on
// `main.Options`, and a test holds it to them.
import time
import faults/inject { Rate }
import faults/register { Digits }
import town/calendar { Season }
import town/schedule { Interval }
import town/streets { Count }
import usage/model { Typical }

pub const seed: u64 = 1
pub const meters: Count = 1200
pub const routes: Count = 6
pub const digits: List<Digits> = [4, 5, 6]
pub const usage: Typical = 120
pub const start: Season = :spring
pub const year: time.Year = 2025
pub const seasons: Count = 8
pub const interval: Interval = 1
pub const rollover_rate: Rate = 0.05
pub const swap_rate: Rate = 0.005
pub const stuck_rate: Rate = 0.03
