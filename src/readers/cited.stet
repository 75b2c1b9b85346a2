// What the books have at the visits that a key cites. Only those are kept, since a town's readings
// needn't fit in memory.
import time
import faults/register { Digits }

// A visit's date and reading, as they're written in its book.
internal data Record { date: time.Date, reading: Int, digits: Digits }

data Citation { visit: Int, record: Record? }

// Each meter's citations are in the order of their visits.
internal type Cited { by_meter: Map<Int, List<Citation>> }

// `visits` has each meter's cited visits, in any order.
internal fn Cited.new(take visits: Map<Int, List<Int>>) -> Cited {
  var by_meter = Map<Int, List<Citation>>()
  for meter, own in take visits {
    by_meter[meter] = own.sorted().map(visit => Citation { visit, record: none })
  }

  Cited { by_meter }
}

// Keeps the record if its visit is cited.
internal fn Cited.offer(edit self, meter: Int, visit: Int, record: Record) {
  edit own = @by_meter.get(meter) else return
  if position(own, visit) is some(at) { own[at].record = record }
}

internal fn Cited.record(self, meter: Int, visit: Int) -> Record? {
  own = try @by_meter.get(meter)
  own[try position(own, visit)].record
}

fn position(own: [Citation], visit: Int) -> Size? {
  at = own.partition_point(citation => citation.visit < visit)
  if own.get(at)?.visit == visit { at } else { none }
}
