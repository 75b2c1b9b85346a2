import ./answers { Fault }
import ./history { Kind }

const no_faults = Rates { rollover: 0.0, swap: 0.0, stuck: 0.0 }

// The faults of this many meters, each of which uses 100 units between visits.
fn faults_of(meters: Int, digits: Digits, visits: Size, rates: Rates) -> List<Fault> {
  var rng = random.new(1), faults = List<Fault>()
  for _ in 0..meters {
    faults += answers.list_faults(inject(edit rng, digits, List.filled(visits, 100), rates))
  }

  faults
}

fn count(faults: [Fault], kind: Kind) -> Int { faults.count(fault => fault.kind == kind) }

expect faults_of(200, 4, 24, no_faults).is_empty()

test "a rate of 1 gives every meter its rollover and its stuck run" {
  faults = faults_of(200, each(4, 18), 24, Rates { rollover: 1.0, swap: 1.0, stuck: 1.0 })
  expect count(faults, :rollover) == 200
  expect count(faults, :stuck) == 200
}

test "each kind of fault comes at about its rate" {
  faults = faults_of(2000, 5, 24, Rates { rollover: 0.2, swap: 0.02, stuck: 0.1 })
  expect 350 <= count(faults, :rollover) <= 450
  expect 870 <= count(faults, :swap) <= 1050
  expect 160 <= count(faults, :stuck) <= 240
}

test "stuck runs have every length from 3 to 6, and reach both ends of the span" {
  faults = faults_of(200, 5, 12, Rates { ..no_faults, stuck: 1.0 })
  expect Set.of(faults.map(fault => fault.last - fault.first + 1)) == Set.of([3, 4, 5, 6])
  expect faults.any(fault => fault.first == 1) and faults.any(fault => fault.last == 12)
}

test "a register that's too narrow for the span rolls over at any rate" {
  expect count(faults_of(50, 3, 30, no_faults), :rollover) == 50 * 3
}

test "a meter that's stuck for the whole span can't roll over" {
  faults = faults_of(1, 4, 3, Rates { rollover: 1.0, swap: 1.0, stuck: 1.0 })
  expect faults == [Fault { kind: :stuck, first: 1, last: 3 }]
}

test "any consumption that fits the register is recorded" (
  seed: u64,
  digits: Digits,
  draws: List<u32>,
  rates: Rates,
) {
  var rng = random.new(seed)
  consumption = draws.map(draw => 1 + Int(draw) % (register.size(digits) - 1))
  meter = inject(edit rng, digits, consumption, rates)
  expect meter.visits[1..].map(visit => Int(visit.consumption)) == consumption
}

test "swaps fall on every pair of digits, and make readings too high and too low" {
  digits = each(3, 6, 18)
  var rng = random.new(1), places = Set<Int>(), signs = Set<Int>()
  for _ in 0..200 {
    meter = inject(edit rng, digits, List.filled(8, 100), Rates { ..no_faults, swap: 0.5 })
    for visit in meter.visits.filter(visit => visit.fault == :swap) {
      // The two readings are 9 to 81 times the place's value apart, and that's a multiple of 9.
      places.add("{(visit.written - visit.shown).abs() / 9}".size - 1)
      signs.add((visit.written - visit.shown).sign())
    }
  }

  expect places.keys().sorted() == List.filled_by(digits - 1, place => place)
  expect signs == Set.of([-1, 1])
}

test "a swap that falls on a stuck visit moves to a later one" {
  var rng = random.new(1), swaps = 0
  for _ in 0..1000 {
    var meter = History.new(6, 123_456)
    meter.stick(List.filled(6, 100))
    for _ in 0..14 { meter.advance(100) }
    add_swaps(edit rng, edit meter, 0.05)
    swaps += count(answers.list_faults(meter), :swap)
  }

  // Without the 7 visits of 20 that have no room, there would be about 650.
  expect 900 <= swaps <= 1100
}
