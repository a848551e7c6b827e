// Why a well-formed request was refused. The client gets the case's name and its message.
pub table Refusal  | message: Str {
  name_taken       | "that name is already in use"
  too_many_parts   | "the catalog is full"
  no_such_part     | "there's no such part"
  no_such_bin      | "there's no such bin"
  too_many_bins    | "the rack is full"
  too_heavy        | "a bin holds at most 100 kg"
  not_enough       | "the bin doesn't hold that many"
  unsettled        | "the bin's readings haven't settled yet"
  holds_strays     | "the bin is believed to hold strays, so set no_strays if it has none"
  sample_too_light | "the sample is too light to tell from an empty bin"
  no_such_event    | "no event has that number yet, so the server may have restarted"
  not_learned      | "the bin's part hasn't been learned yet"
  weight_disagrees | "the bin's weight rules out that count"
  holds_stock      | "the bin is believed to hold stock"
  not_empty        | "the bin is over a gram from empty, so set no_parts if it holds no parts"
  target_too_low   | "a target has to be 0, or above the reorder point"
  not_an_addition  | "that event isn't an addition, or a misplaced gain that could be one"
  already_received | "that gain has already been received"
  no_such_order    | "no order has that number"
  wrong_bin        | "that order is for another bin"
  order_closed     | "that order has been filled or cancelled"
  id_reused        | "a different command had that id in the last minute"
  busy             | "too many commands in the last minute, so send this one again later"
  history_full     | "the rack has no room for more events, so restart the server"
}
