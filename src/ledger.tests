// A client that keeps its own books from the events alone, and checks them against the bins.
import ./bench { Bench, SeenBin, SeenEvent }

data Account { opening: Int, count: Int, level: Text = "stocked" }

pub type Ledger { accounts: Map<Text, Account> = Map(), events_seen: Int = 0 }

pub fn Ledger.new() -> Ledger { Ledger {} }

// Returns the events since the last audit. Every bin has to have been learned.
pub fn Ledger.audit(edit self, edit bench: Bench) -> ignorable List<SeenEvent> {
  events = bench.poll()
  for event in events { @enter(event) }

  bins = bench.bins()
  expect bins.size == @accounts.size
  for bin in bins { @compare(bin) }

  expect bench.bins(low_only: true) == bins.filter(bin => bin.level != "stocked")
  events
}

fn Ledger.enter(edit self, event: SeenEvent) {
  @events_seen += 1
  expect event.number == @events_seen
  if event.kind == "opened" {
    opening = event.count else panic("a bin opens with an exact count")
    expect not @accounts.has(event.bin)
    @accounts[event.bin] = Account { opening, count: opening }
  }

  edit account = @accounts.get(event.bin) else panic("a bin's first event opens it")
  account.count += event.change
  expect account.count >= 0
  if event.level is some(level) {
    expect level != account.level
    account.level = level
  }
}

fn Ledger.compare(self, bin: SeenBin) {
  account = @accounts.get(bin.bin) else panic("every bin has been opened")
  range = bin.counted()
  expect bin.opening == account.opening and range.estimate == account.count
  expect bin.level == account.level

  reorder_at = bin.reorder_at else panic("a learned bin has a reorder point")
  expect (account.level == "stocked") == (range.low > reorder_at)
  if range.high <= reorder_at { expect account.level == "low" }
  if range.estimate > reorder_at { expect account.level != "low" }
}
