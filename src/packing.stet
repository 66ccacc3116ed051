// Packs an order into the body of a code, and unpacks it (FORMAT.md, "Body").
part specs/packing, lemmas/packing

import ./alphabet { Symbol, radix }
import ./order { Job, Order, ItemNumber, Shoes }

// A job's last symbol holds its shoes and the low digit of its gap. The symbols that this leaves
// over are the digits of the prefix, which holds the rest of the gap.
const shoes_radix = 3
const gap_radix = 6
const first_prefix_symbol = shoes_radix * gap_radix
const prefix_radix = radix - first_prefix_symbol

pub fn pack(order: Order) -> List<Symbol> {
  claim result == body_of(order.jobs)

  var body = List<Symbol>(), previous = 0
  for at, job in order.jobs {
    invariant body == body_of(order.jobs[..at]) and previous == last_number(order.jobs[..at])

    gap = job.item - previous - 1
    body.append(prefix_symbols(gap / gap_radix))
    body.push(shoes_radix * (gap % gap_radix) + Int(job.shoes))
    previous = job.item
  }

  body
}

// The digits run from 1 to 5. With no zero to pad it, a prefix has only one spelling.
fn prefix_symbols(prefix: Int) -> List<Symbol> {
  claim result == prefix_of(prefix)

  var symbols = List<Symbol>(), rest = prefix
  while rest > 0 {
    invariant prefix_of(rest) + symbols == prefix_of(prefix)

    symbols.insert(0, first_prefix_symbol + (rest - 1) % prefix_radix)
    rest = (rest - 1) / prefix_radix
  }

  symbols
}

// Returns none if no order has this body: it's empty, it stops in the middle of a job, or it counts
// past the largest item number.
pub fn unpack(body: [Symbol]) -> Order? {
  claim every order: Order { (result == order) == (body == body_of(order.jobs)) } by {
    reads_back(order.jobs)
    reading_accounts_for(body)
  }

  var jobs = List<Job>(), previous = 0, prefix = 0
  for at, symbol in body {
    invariant read(body[..at]) is some(so_far) and so_far.jobs == jobs and so_far.prefix == prefix
    invariant previous == last_number(jobs) and prefix >= 0 and is_ascending(jobs)

    proof unreadable_start(body, at + 1)
    if symbol >= first_prefix_symbol {
      prefix = try Int.of(i128(prefix) * prefix_radix + symbol - first_prefix_symbol + 1)
    } else {
      gap = i128(prefix) * gap_radix + symbol / shoes_radix
      item = try ItemNumber.of(previous + gap + 1)
      jobs.push(Job { item, shoes: Shoes.all[symbol % shoes_radix] })
      previous = item
      prefix = 0
    }
  }

  if jobs.is_empty() or prefix != 0 { return none }
  Order { jobs }
}
