// Why `unpack` is the exact inverse of `body_of`.
part of packing

// The jobs that some symbols complete, and the prefix of the next job so far.
spec data Reading { jobs: List<Job>, prefix: Int }

// This is none once a number has grown too large.
spec fn read(symbols: [Symbol]) -> Reading? {
  claim if result is some(reading) { reading.prefix >= 0 }

  symbol = symbols.last() else return Reading { jobs: [], prefix: 0 }
  before = try read(symbols[..symbols.size - 1])
  if symbol >= 18 {
    prefix = 5 * before.prefix + symbol - 17
    if prefix > Int.max_value() { return none }
    return Reading { jobs: before.jobs, prefix }
  }

  item = last_number(before.jobs) + 6 * before.prefix + symbol / 3 + 1
  if item > Int.max_value() { return none }
  Reading { jobs: before.jobs + [Job { item, shoes: Shoes.all[symbol % 3] }], prefix: 0 }
}

spec fn is_ascending(jobs: [Job]) -> Bool {
  every i in 1..jobs.size { jobs[i - 1].item < jobs[i].item }
}

proof fn unreadable_start(symbols: [Symbol], size: Int) {
  require 0 <= size <= symbols.size
  claim if read(symbols[..size]) is none { read(symbols) is none }

  if size < symbols.size { unreadable_start(symbols[..symbols.size - 1], size) }
}

// Whatever is read, writing it gives the same symbols.
proof fn reading_accounts_for(symbols: [Symbol]) {
  claim if read(symbols) is some(reading) {
    symbols == body_of(reading.jobs) + prefix_of(reading.prefix)
  }

  if symbols.size > 0 { reading_accounts_for(symbols[..symbols.size - 1]) }
}

// Whatever is written, reading it gives the same jobs.
proof fn reads_back(jobs: [Job]) {
  require is_ascending(jobs)
  claim read(body_of(jobs)) == Reading { jobs, prefix: 0 }

  if jobs.last() is some(job) {
    earlier = jobs[..jobs.size - 1]
    reads_back(earlier)
    prefix_reads_back(body_of(earlier), earlier, (job.item - last_number(earlier) - 1) / 6)
  }
}

proof fn prefix_reads_back(start: [Symbol], jobs: [Job], prefix: Int) {
  require read(start) == Reading { jobs, prefix: 0 }, 0 <= prefix <= Int.max_value()
  claim read(start + prefix_of(prefix)) == Reading { jobs, prefix }

  if prefix > 0 { prefix_reads_back(start, jobs, (prefix - 1) / 5) }
}
