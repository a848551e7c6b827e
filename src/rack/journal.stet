// Every report that the rack has made, numbered from 1. None is ever changed or removed.
import shared_state { Queue, Visitor }
import ./report { Report, total_change }

// `bin` is a position in the rack.
pub data Event { tick: Size, bin: Size, report: Report }

pub type Journal {
  events: Queue<Event> = Queue(),
  history: ProofOnly<List<Event>> = proof_only([]),  // the same events, for claims to read
}

pub fn Journal.new() -> Journal {
  claim every bin: Int { result.total_for(bin) == 0 }

  Journal {}
}

// The sum of a bin's reported changes.
pub spec fn Journal.total_for(self, bin: Int) -> Int {
  @history.sum(event => if event.bin == bin { event.report.change() } else { 0 })
}

pub fn Journal.record(edit self, tick: Size, bin: Size, reports: [Report]) {
  claim every other: Int {
    @total_for(other)
      == (old self).total_for(other) + if other == bin { total_change(reports) } else { 0 }
  }

  for done, report in reports {
    invariant every other: Int {
      @total_for(other)
        == (old self).total_for(other)
          + if other == bin { total_change(reports[..done]) } else { 0 }
    }

    event = Event { tick, bin, report }
    @history = proof_only(@history + [event])
    @events.push_back(event)
  }
}

// The number of the latest event, or 0 if there's none.
pub fn Journal.latest(self) -> Size { @events.size() }

// Returns the events that follow the one with this number, each with its own.
pub fn Journal.after(self, number: Size, limit: Size) -> List<(Int, Event)> {
  var page = List<(Int, Event)>()
  for index in number..number + limit { page.push((index + 1, @events.get(index) else break)) }

  page
}

pub fn Journal.visit_tables(edit self, edit visitor: Visitor) { @events.visit(edit visitor) }
