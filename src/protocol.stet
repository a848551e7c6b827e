// The requests that clients send, and the envelope of each reply.
import format
import json { Json }
import ./rack/report { Delivery }
import ./units {
  Celsius, DriftRate, Force, HandCount, Name, PartGrams, Quantity, Seconds, Tolerance,
}

pub data Request is Json { id: Name?, op: format.Flat<Op> }

pub type Op =
  | add_part(AddPart)
  | add_bin(AddBin)
  | put(Move)
  | take_out(Move)
  | peek(Peek)
  | bump(Bump)
  | lean(Lean)
  | temperature(Temperature)
  | advance(Advance)
  | bin(OneBin)
  | learn(Learn)
  | events(Events)
  | recount(Recount)
  | zero(Zero)
  | reorder_at(ReorderAt)
  | bins(Bins)
  | order_up_to(OrderUpTo)
  | cancel_order(CancelOrder)
  | orders(Orders)
  | receive(Delivery)

pub Op is Json {
  tag = :member("op")
  take_out as "take"
}

pub fn Op.is_query(self) -> Bool {
  self is :peek(_) | :bin(_) | :bins(_) | :events(_) | :orders(_)
}

pub data AddPart { part: Name, grams: PartGrams, tolerance_percent: Tolerance = 1 }
pub data AddBin { bin: Name, part: Name, drift_mg_per_celsius: DriftRate = 300 }
pub data Move { bin: Name, count: Quantity, part: Name? }
pub data Peek { bin: Name, part: Name? }
pub data Bump { bin: Name, grams: Force = 500 }
pub data Lean { bin: Name, seconds: Seconds, grams: Force = 5000 }
pub data Temperature { celsius: Celsius }
pub data Advance { seconds: Seconds }
pub data OneBin { bin: Name }

pub data Learn {
  bin: Name,
  count: Quantity,
  tolerance_percent: Tolerance = 1,
  no_strays: Bool = false,
}

pub data Events { after: Size = 0 }
pub data Recount { bin: Name, count: HandCount, no_strays: Bool = false }
pub data Zero { bin: Name, no_parts: Bool = false }
pub data ReorderAt { bin: Name, count: HandCount }
pub data Bins { after: Name?, low_only: Bool = false }
pub data OrderUpTo { bin: Name, count: HandCount, pack: Quantity = 1, cautious: Bool = false }
pub data CancelOrder { order: Size }
pub data Orders { after: Size = 0, open_only: Bool = false }

// Whether a datagram is meant as a request, though it may be a bad one.
pub fn is_request(datagram: [u8]) -> Bool {
  document = json.parse(datagram) catch _ { return false }
  document.at("op").as_text() is not none
}

pub fn parse(datagram: [u8]) -> Request { json.decode_strict<Request>(datagram) }

data Success is Json { id: Name?, ok: Bool = true, result: json.RawJson }
data Failure is Json { id: Name?, ok: Bool = false, error: Text, message: Text }

pub fn success_reply(id: Name?, body: json.RawJson) -> Text {
  json.encode(Success { id, result: body }) + "\n"
}

// The id is read apart from the rest, so that a client can match the reply to a bad request too.
pub fn failure_reply(datagram: [u8], error: Str, message: Str) -> Text {
  id = json.decode<Labeled>(datagram).id catch _ { none }
  json.encode(Failure { id, error, message }) + "\n"
}

data Labeled is Json { id: Name? }
