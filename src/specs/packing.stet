// What the body of a code has to be (FORMAT.md, "Body").
part of packing

// The body as FORMAT.md defines it, with its numbers written out.
pub spec fn body_of(jobs: [Job]) -> [Symbol] {
  claim result.size >= jobs.size

  job = jobs.last() else return []
  earlier = jobs[..jobs.size - 1]
  gap = job.item - last_number(earlier) - 1
  shoes = match job.shoes {
    :left => 0
    :right => 1
    :both => 2
  }

  body_of(earlier) + prefix_of(gap.floor_div(6)) + [3 * gap.floor_mod(6) + shoes]
}

pub spec fn prefix_of(n: Int) -> [Symbol] {
  if n <= 0 { [] } else { prefix_of((n - 1) / 5) + [18 + (n - 1) % 5] }
}

pub spec fn last_number(jobs: [Job]) -> Int { jobs.last()?.item else 0 }
