// The books, as a client would add them up.
part of views

// **The books balance.** Take a bin as it's shown, and every event as it's sent. The `opening` plus
// each `change` that names the bin is its `count`, or its range's `estimate`.
pub proof fn books_balance_as_sent(rack: Rack, index: Size, shown: BinView, sent: [EventView]) {
  require shown.shows(rack, index)
  require sent.size == rack.journal.history.size
  require every at, event in sent { event.tells_of(rack, rack.journal.history[at]) }

  spec counted = shown.counted.value
  spec changes = sent.sum(event => if event.bin == shown.bin { event.change } else { 0 })
  claim if shown.opening is some(opening) {
    some(opening + changes) == (counted.count else counted.range?.estimate)
  }

  prove changes == rack.journal.total_for(index)
}
