# Notes

## Rules that must always hold
1. Slow drift never becomes a withdrawal, and neither does a bump or a lean. None of them ever orders anything.
2. The events add up to what the rack shows. A bin's opening count plus its reported changes is its current count, and its `misplaced` grams less its `cleared` grams are its `stray_grams`. I can rebuild every order from the events alone, and a bin's `on_order` is the sum of its orders' `outstanding`.
3. Zeroing a bin that's believed to hold stock is refused, whatever I add to the request. Unless I vouch for it, the rack never zeroes away more than a gram, or learns from a bin that it believes holds strays.
4. A count that's too uncertain to trust is given as a range, and the real count is inside it.
5. Parts that I take from their own bin are allowed for throughout their five minutes. However many of them I put in a wrong bin, and however the rest of their handful got home, that bin's real count is in its range, apart from the limits that README.md gives.
6. When I poll, I miss no change and get none under two numbers.
7. A request that I send again because its reply was lost is carried out only once, so a retry never orders anything.
8. With ordering on, I never see a learned bin's position at or below its reorder point, and no order opens while it's above.
9. With ordering on, no reported withdrawal leaves a cautious bin perhaps empty with nothing on order. Being cautious changes no count, range or level.
10. No gain is received twice. A true `receive` never widens a range, and it keeps the real count in range if the rack was right about the bin before the gain.
11. A bin that has only ever had its own parts put in and taken out keeps its estimate close to its weight, however long it's used. Drift is exempt if it may have been hidden by bumps, by leans, or by a run of picks with no pause that lasted over about five seconds.

## Other rules
- There's room for 1,000 parts, 500 bins of 100 kg each, and 500,000 commands with ids in a minute.
- No event is ever dropped. After a million, every command but `advance` is refused.
- A bin reports nothing until it's learned. Its part can't be changed.
- A bin whose range includes 0 but goes higher can't be zeroed until it's recounted.
- A scale can't follow its drift while it's disturbed, so each second of a lean adds 10 mg of doubt. A step inside that doubt widens the range and isn't reported. A larger loss is booked without the doubtful part, so its estimate may be too small.
- A recount that the bin is too light for is refused, unless it's of 0, which then also clears any strays. If the bin is too heavy for it, the rest is reported as misplaced.
- After a recount that's outside the bin's range, it may hold as many strays as its weight could hide. Withdrawals that could be those are ranges, until a `recount` with `no_strays`.
- A `put` uses parts that were lately taken: a whole handful of just that many if there is one, or else the latest ones, and then new ones.
- A part is missing if it was taken in the last five minutes, from any of its bins, and hasn't turned up. An origin's `evidence` is about one bin, so parts that were gathered from several may be `weight_only`.
- A handful is all back only once its count or its weight rules out that a whole part is left. So one that was taken during a long lean, or was too large to count exactly and went back in so many pieces that drift could hide a part, may leave a few parts missing for the rest of its five minutes.
- Parts that turned up in a wrong bin are missing again once that bin loses weight that may be them. That lasts until five minutes after their part was last taken from its own bins, and they're never a `same_handful` by themselves.
- A gain's range allows for parts that were taken up to five minutes before its bin was first disturbed. Its kind and origin go by the five minutes before the bin settled.
- Weight that seems to turn up, but could be another missing part, is still allowed for in ranges, for as long as any of its part is missing. Nothing turns up in a bin that isn't learned.
- A gain that fits the bin's own parts, and also another bin's whole handful, is reported as misplaced, unless at least that much of the bin's own part is missing, not counting weight which that part's bins reported as `cleared`. One that could be any number of another part that's missing is an addition, and so is one that could be up to ten parts from a bin that's still being disturbed. In each case the range allows for both.
- Misplaced parts count as one kind only if no other part fits, among the missing parts if one bin is short of that much. Otherwise any withdrawal that could be them is a range, and they leave about 0.3 g of doubt behind each time they come and go. Once that adds up to one of the bin's own parts, small withdrawals are ranges, until a `recount` with `no_strays`.
- Strays that are tipped out among many of a bin's own parts are cleared only if its net weight, with all its doubt, rules them out. Otherwise it takes a `recount` with `no_strays`.
- A low bin stays low while its estimate is at or below the reorder point, even if its range widens. `low_only` includes `maybe_low`.
- A bin can be given a target before it's learned, and orders once it is. An `order_up_to` with no `pack` sets the pack back to 1, and one with no `cautious` sets that back to false.
- A cautious bin's position uses the fewest parts that it may have been left with. That's its `low` as of the last time that its weight surely changed, or a `learn`, a `recount` or a timely `receive` set its count. A step that may be nothing doesn't lower it, and nor does a later setting, cancellation or late `receive`.
- For `receive`, a bin is disturbed from the moment that it's touched, bumped or leaned on, even if nothing moves. Receiving another of its gains doesn't disturb it.
- A timely `receive` of a `misplaced` gain makes the parts that it was taken for missing again. No other `receive` changes which parts are missing.
- `orders` gives an empty page if `after` is past the last order.
