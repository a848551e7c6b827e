# Notes

## Rules that must always hold
1. Slow drift never becomes a withdrawal, and neither does a bump or a lean. None of them ever orders anything.
2. The events add up to what the rack shows. A bin's opening count plus its reported changes is its current count, and its `misplaced` grams less its `cleared` grams are its `stray_grams`. I can rebuild every order from the events alone, and a bin's `on_order` is the sum of its orders' `outstanding`.
3. Zeroing a bin that's believed to hold stock is refused, whatever I add to the request. Unless I vouch for it, the rack never zeroes away more than a gram, or learns from a bin that it believes holds strays.
4. A count that's too uncertain to trust is given as a range, and the real count is inside it.
5. Parts that I take from their own bin are allowed for throughout their five minutes. However many of them I put in a wrong bin, and however the rest of their handful got home, that bin's real count is in its range, apart from the limits that README.md gives.
6. When I poll, I miss no change and get none under two numbers.
7. A request that I send again because its reply was lost is carried out only once, so a retry never orders anything.
8. With ordering on, I never see a learned bin's position at or below its reorder point, and no order opens while it's above.
9. With ordering on, no reported withdrawal leaves a cautious bin perhaps empty with nothing on order. Being cautious changes no count, range or level.
10. No gain is received twice. A true `receive` never widens a range, and it keeps the real count in range if the rack was right about the bin before the gain.
11. A bin that has only ever had its own parts put in and taken out keeps its estimate close to its weight, however long it's used. Drift is exempt if it may have been hidden by bumps, by leans, or by a run of picks with no pause that lasted over about five seconds.

## Other rules
These are the rules that neither SPEC.md nor README.md gives.

### Limits and settings
- There's room for 1,000 parts, 500 bins of 100 kg each, and 500,000 commands with ids in a minute. After a million events, every command but `advance` is refused.
- A bin's part can't be changed.
- A bin can be given a target before it's learned, and orders once it is.
- `orders` gives an empty page if `after` is past the last order.
- A `put` uses parts that were lately taken: a whole handful of just that many if there is one, or else the latest ones, and then new ones.

### Counts
- A step that's within the drift that a lean may have hidden widens the range, and isn't reported. A larger loss is booked without the doubtful part, so its estimate may be too small.
- A low bin stays low while its estimate is at or below the reorder point, even if its range widens.
- For `receive`, a bin is disturbed from the moment that it's touched, bumped or leaned on, even if nothing moves. Receiving another of its gains doesn't disturb it.

### Strays
- After a recount that's outside the bin's range, it may hold as many strays as its weight could hide. Withdrawals that could be those are ranges, until a `recount` with `no_strays`.
- Misplaced parts count as one kind only if no other part fits, among the missing parts if one bin is short of that much. Otherwise any withdrawal that could be them is a range, and they leave about 0.3 g of doubt behind each time they come and go. Once that adds up to one of the bin's own parts, small withdrawals are ranges, until a `recount` with `no_strays`.
- Strays that are tipped out among many of a bin's own parts are cleared only if its net weight, with all its doubt, rules them out. Otherwise it takes a `recount` with `no_strays`.

### Missing parts
- A gain that fits the bin's own parts is misplaced only if it also fits another part's whole handful. If it could merely be some of that part, whether those are missing or from a bin that's still disturbed, it's an addition with a range.
- Weight that a part's bins reported as `cleared` doesn't count toward making a gain a return.
- A gain's range allows for parts that were taken up to five minutes before its bin was first disturbed. Its kind and origin go by the five minutes before the bin settled.
- An origin's `evidence` is about one bin, so parts that were gathered from several may be `weight_only`. Parts that are missing again after leaving a wrong bin are never a `same_handful` by themselves.
- A handful is all back only once its count or its weight rules out that a whole part is left. So one that was taken during a long lean, or was too large to count exactly and went back in so many pieces that drift could hide a part, may leave a few parts missing for the rest of its five minutes.
- Weight that seems to turn up, but could be another missing part, is still allowed for in ranges, for as long as any of its part is missing.
