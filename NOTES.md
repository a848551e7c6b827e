# Notes

## Open questions
- Should the rack survive a restart? SPEC.md describes a simulator for tests and never mentions saving, so each run starts with an empty rack.
- Who may call it? SPEC.md names no sign-in, so there's none, and the server listens on the loopback address alone.
- Should a `lean` on a bin that hasn't settled be refused? A client that sends one at every tick, each chosen to cancel the sway, makes a steady force, even if no two overlap. No scale could tell that from parts, so rule 1 doesn't hold for it.
- Rule 4 can hold only as far as weight shows what happened. README.md lists the cases where it doesn't. Would a wider range after every addition be better than an exact count that is now and then wrong?
- Should the rack remember what a bin was zeroed with? Taking a 31 g liner from under ten screws shows exactly 0. A true recount is then refused, and zeroing is allowed. If it remembered, withdrawals that weigh like the liner would be ranges.
- Should there be a lightest part? When 100 parts of 0.1 g are taken singly, the empty bin shows 0 to 100 with an estimate of 100, and is only `maybe_low`.
- Should a busy bin have to be zeroed now and then? After 400 touches, 50 g is within its net weight's doubt. So `learn` calls 20 screws too light, and a false `recount` of 0 lets them be zeroed.
- Should hidden drift be kept out of an addition's estimate, as it is out of a withdrawal's? Three screws that go in during a 15-minute lean on a warming scale are booked as 7, with a range of 3 to 10.

## Rules that must always hold
1. Slow drift never becomes a withdrawal, and neither does a bump or a lean.
2. A bin's opening count plus its reported changes equals its current count.
3. Zeroing a bin that's believed to hold stock is refused, whatever I add to the request.
4. A count that's too uncertain to trust is given as a range, and the real count is inside it.
5. When I poll, I miss no change and get none under two numbers.
6. A request that I send again because its reply was lost is carried out only once.
7. However many parts I carry from their own bin to a wrong one within five minutes, that bin's real count is in its range, apart from the limits that README.md gives.
8. The rack never learns from a bin that it believes holds strays, or zeroes away more than a gram, unless I vouch for it.

## Other rules
- There's room for 1,000 parts, 500 bins of 100 kg each, and 500,000 commands with ids in a minute.
- No event is ever dropped. After a million, every command but `advance` is refused.
- A bin reports nothing until it's learned. Its part can't be changed.
- A bin whose range includes 0 but goes higher can't be zeroed until it's recounted.
- A scale can't follow its drift while it's disturbed, so each second of a lean adds 10 mg of doubt. A step inside that doubt widens the range and isn't reported. A larger loss is booked without the doubtful part, so its estimate may be too small.
- Parts of under about 0.2 g can be taken singly without a report. Each time widens the range.
- A recount that the bin is too light for is refused. If the bin is too heavy for it, the rest is reported as misplaced.
- After a recount that's outside the bin's range, it may hold as many strays as its weight could hide. Withdrawals that could be those are ranges, until a `recount` with `no_strays`.
- Each step since a bin was zeroed adds about 0.2 g of doubt to its net weight, so a part is best learned again in a freshly zeroed bin.
- A `put` uses parts that were lately taken: a whole handful of just that many if there is one, or else the latest ones, and then new ones.
- A part is missing if it was taken in the last five minutes and hasn't turned up. What's missing is added up over all of the part's bins, but an origin's `evidence` is about one bin.
- A gain's range allows for parts that were taken up to five minutes before its bin was first disturbed. Its kind and origin go by the five minutes before the bin settled.
- Weight that seems to turn up, but could be another missing part, is still allowed for in ranges, for as long as any of its part is missing. Nothing turns up in a bin that isn't learned.
- A gain that fits the bin's own parts, and also another bin's whole handful, is reported as misplaced, unless at least that much of the bin's own part is missing. Weight that was reported as `cleared` doesn't count toward that. One that could be any number of another part that's missing is an addition, and so is one that could be up to ten parts from a bin that's still being disturbed. In each case the range allows for both.
- Misplaced parts count as one kind only if no other part fits, among the bins that were lately taken from if there are any. Otherwise any withdrawal that could be them is a range, and they leave about 0.3 g of doubt behind each time they come and go. Once that adds up to one of the bin's own parts, small withdrawals are ranges, until a `recount` with `no_strays`.
- Strays that are tipped out among many of a bin's own parts are cleared only if its net weight, with all its doubt, rules them out. Otherwise it takes a `recount` with `no_strays`.
- A low bin stays low while its estimate is at or below the reorder point, even if its range widens. `low_only` includes `maybe_low`.
