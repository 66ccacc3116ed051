// Counts the dropped, extra and moved characters that pass as another order, and compares the
// counts with FORMAT.md's. It tries every order of up to four repairs, from a list like the sample.
import /src/alphabet
import /src/order { Job, Order, Shoes }
import /src/ticket

const listed_repairs = 14
const most_jobs = 4

data Tally { tried: Int = 0, passed: Int = 0 }

data Figures {
  orders: Int = 0,
  dropped: Tally = Tally {},
  dropped_2_in_body: Tally = Tally {},
  dropped_other_in_body: Tally = Tally {},
  dropped_check: Tally = Tally {},
  doubled: Tally = Tally {},
  extra: Tally = Tally {},
  moved_two_places: Tally = Tally {},
}

const documented = Figures {
  orders: 91_770,
  dropped: Tally { tried: 566_772, passed: 2_353 },
  dropped_2_in_body: Tally { tried: 37_470, passed: 2_027 },
  dropped_other_in_body: Tally { tried: 345_762, passed: 0 },
  dropped_check: Tally { tried: 183_540, passed: 326 },
  doubled: Tally { tried: 566_772, passed: 1_621 },
  extra: Tally { tried: 15_146_466, passed: 15_369 },
  moved_two_places: Tally { tried: 764_338, passed: 15_870 },
}

fn Tally.add(edit self, slip: Str) {
  @tried += 1
  order = ticket.decode(slip) catch _ { return }
  if order.jobs.all(job => job.item <= listed_repairs) { @passed += 1 }
}

fn Figures.add_slips_in(edit self, code: Str) {
  @orders += 1
  for at in 0..code.size {
    shorter = code[..at] + code[at + 1..]
    @dropped.add(shorter)
    if at >= code.size - 2 {
      @dropped_check.add(shorter)
    } else if code[at] == '2' {
      @dropped_2_in_body.add(shorter)
    } else {
      @dropped_other_in_body.add(shorter)
    }

    @doubled.add(code[..at + 1] + code[at..])
  }

  for at in 0..=code.size {
    for extra in alphabet.characters.chars { @extra.add("{code[..at]}{extra}{code[at..]}") }
  }

  for at in 0..code.size - 2 {
    three = code[at..at + 3]
    for moved in [three[1..] + three[..1], three[2..] + three[..2]] {
      // If the three are alike, the code hasn't changed.
      if moved != three { @moved_two_places.add("{code[..at]}{moved}{code[at + 3..]}") }
    }
  }
}

// Tries each order that has these jobs and then one or more others.
fn Figures.add_orders_after(edit self, earlier: [Job]) {
  for repair in (earlier.last()?.item else 0) + 1..=listed_repairs {
    for shoes in Shoes.all {
      jobs = (copy earlier) + [Job { item: repair, shoes }]
      @add_slips_in(ticket.encode(Order { jobs }))
      if jobs.size < most_jobs { @add_orders_after(jobs) }
    }
  }
}

fn main() -> u8 {
  var counted = Figures {}
  counted.add_orders_after([])
  if counted == documented { return 0 }

  Console.print("FORMAT.md has {documented}\nbut the counts are {counted}")
  1
}
