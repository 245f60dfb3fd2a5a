// Counts how much work is under way at once.
pub shared port Activity = Counts { begin, end, now, most, begun }

pub data Counts { running: Int = 0, highest: Int = 0, total: Int = 0 }

fn Counts.begin(edit self) {
  @running += 1
  @total += 1
  @highest = max(@highest, @running)
}

fn Counts.end(edit self) { @running -= 1 }
fn Counts.now(self) -> Int { @running }
fn Counts.most(self) -> Int { @highest }
fn Counts.begun(self) -> Int { @total }
