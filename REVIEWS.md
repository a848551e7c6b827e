# Reviews

## 2027-01-08, at 1b9593a

I ran the built server over UDP, and found two bugs.

**What I tried**
- About 14,000 random shifts, compared with my own counts, books and orders. They mixed withdrawals, deliveries, timely and late `receive`s, cautious and plain ordering, cancellations, bumps, leans, drift, recounts and samples. The 1,000 with only a bin's own parts had no fault. The rest added lookalike strays, and 58 ended with a count out of range. I read the 29 shortest: six were bug 1, and the others were gaps that README.md or NOTES.md names.
- Empty, oversized, malformed and deeply nested datagrams, and the edges of the number fields. Refused commands left the later events as they were.
- Eight clients that repeated, cancelled and received at once, a restart, and a second server on the same port.
- A million events, and 60,000 moves on 500 bins (43 s). The widest page that I could make was 7,703 bytes. A bin settled within five seconds of each of 20,000 hard bumps.

Each case below starts on a fresh server with `--manual-clock`, and five seconds pass after each `put` and `take`. Unless it says otherwise, A holds 20 screws of 2.5 g, B 20 bolts of 5 g and C 20 nuts of 3.7 g, each learned from those 20. "Cautious" means a reorder point of 10, and a target of 30 with `cautious`.

### Bug 1. After one stray is taken home, the rest of its handful gives an exact, wrong count
**Input.** Make A cautious, and then:

    take  B  12
    put   C  1   part bolt    C reports misplaced, from B
    take  C  1   part bolt    C reports cleared
    put   B  1                B reports an addition of 1
    put   A  11  part bolt
    take  A  20

**The right answer.** After the 11 bolts land, A's range includes 20. After the last `take` it includes 0, and A orders. Those bolts went straight from their own bin to a wrong one within half a minute, so rules 4 and 7 in NOTES.md apply. The rack's own events show 12 leaving B, and just one turning up. None of README.md's limits fits: the 11 were in no other bin, nothing of their weight had turned up, and the stray was taken straight home, as it advises. Without the two lines on C, the program gets it right: A shows 20 to 42, then 0 to 22, and orders 30.

**What it did.** A reported an `addition` of 22 with no `change_range`, and showed a `count` of exactly 42 for 20. After the last `take`, A had no screws, but showed a `count` of 22, `stocked`, and `on_order` 0. So a cautious bin ran out with no warning and no order. With 3 bolts for 12 and 2 for 11, A showed exactly 24 for 20, on each of seeds 1 to 5.

**The same detour also spoils a return.** Take 3 from B, and send one through C and home as above. Take 4 from A, and put the other 2 bolts back in B. README.md says that this is always an `addition`, since that much of B's part is still out. B reported `misplaced`, as 4 screws from A (`same_handful`), and showed 18 to 20 with an estimate of 18, for 20.

### Bug 2 (minor). README.md's remedy for a lost liner can be refused
**Input.** Add a bin for a part of 0.1 g. Put in a liner of 30 g, and `zero` it with `no_parts`. Put in 500 parts, and learn them. Take out the liner, and then all 500. `bump` the empty bin, and let it settle. It shows 0 to 1. Then do as README.md says: "If the empty bin still shows stock, first recount it as 0", and `zero` it with `no_parts`. Parts of 2.5 g do the same after a five-minute `lean`.

**The right answer.** The remedy works, so the bin can be zeroed and learned again.

**What it did.** `recount` 0 was refused with `weight_disagrees`, with or without `no_strays`, and `zero` with `holds_stock`. Putting ten parts in and taking them out freed it, but nothing tells a user so.

### Known gaps, for the owner to decide
README.md or NOTES.md names each of these. I saw each one, and each could hurt a user.

**A bin runs out with nothing on order.**
- Light parts, even if it's cautious. Take 100 parts of 0.1 g singly. The empty bin shows 0 to 100, `maybe_low`, with no withdrawal and no order. This is the open question in NOTES.md.
- A long lean, even if it's cautious. Take all 12 screws from a bin during an hour's lean. It shows 0 to 14, with no order.
- Strays that the rack isn't looking for, even if it's cautious. Take 12 bolts, wait 301 seconds, put them in A, and take the 20 screws. A shows exactly 24, and `stocked`.
- A wide range, if it isn't cautious. As in the ticket, an empty A shows 0 to 24, and doesn't order.

**A count is exact and wrong.**
- A delivery ends the search for parts that are still being carried, even once it's received. Take 12 bolts, deliver 12 to B and `receive` them, and put the first 12 in A. A shows 44 for 20.
- So does a lookalike elsewhere. A delivery of 2 bolts that's called `misplaced` ends the search for 4 screws, which then pass for 2 bolts in a second bin of bolts. Most of the random shifts' other wrong counts were of this kind.
- Strays that come by way of another bin. Move 2 bolts from B to C, and then to A. A shows 24 for 20.
- Swaps. With 2 bolts and 4 screws in each other's bins, B shows 20 for 18. With 2 screws out and a bolt in before it settles, A shows 20 for 18.
- A true `recount` that's inside the range doesn't expose strays. Put 400 more screws in A, and 2 new bolts. Recount it as 420, and take the bolts out. A reports a withdrawal of 4, and shows 416 for 420.
- A miscounted delivery. Put 400 screws in A, and `receive` 406. It shows 426 for 420.
- A liner of 30 g that's taken out is a withdrawal of 12 screws, and a true `recount` is refused.

**A real delivery can't be received.** Make A cautious, and take 10, so that it orders 20. Ten minutes later, take 10 bolts from B, and deliver the 20 screws. They're reported as `misplaced`, and `receive` is refused with `not_an_addition`. The order stays open, so A later empties without ordering again.

## 2027-01-08, at 7352b62

A second review, of what the first didn't try. I ran the built server over UDP, and found three more bugs. The code hasn't changed since the first.

**What I tried**
- 3,000 random shifts of a bin's own parts at the extremes: parts from 0.01 g to 100 kg, tolerances from 0 to 50%, samples of one, full bins, and moves and leans with no pause. I checked each range, `change_range`, true `receive` and true `recount`, and that `misplaced` less `cleared` is `stray_grams`. There was no fault.
- 6,000 shifts in which one kind of stray came straight from its own two bins. Six ended out of range, each after a delivery that weighed like the missing parts, which is a gap listed above.
- Handfuls that are taken or put down one part at a time, two people at one bin, and bins that are used for thousands of picks with no recount.
- The real clock, under a flood of 8 million commands in 50 seconds. Just 500,000 were accepted and the rest were `busy`, bins still settled in about two seconds, and the server held 101 MB. A retry after 58 seconds wasn't carried out again, and new commands were accepted once the ids expired.
- Repeated keys, nulls, misspelt fields and odd ways to write a number. None was misread.

Each case starts on a fresh server with `--manual-clock`. Unless it says otherwise, five seconds pass after each `put` and `take`, and A, B and "cautious" are as in the first review.

### Bug 1. When most of a handful goes back one at a time, the rest gives an exact, wrong count
**Input.** Let B hold 100 bolts, learned from those 100. Give A a reorder point of 1, and a target of 30 with `cautious`. Then:

    take  B  40
    put   B  1               39 times
    put   A  1   part bolt
    take  A  20

**The right answer.** After the bolt lands, A's range includes 20. After the last `take` it includes 0, and A orders. The bolt went straight from its own bin to a wrong one in under four minutes, so rules 4 and 7 in NOTES.md apply. The rack's own events show exactly 40 leaving B and 39 coming back, and README.md says that a range allows for a part that's missing in that way. If the 39 go back in one `put`, the program gets it right: `misplaced`, 20 to 22, then 0 to 2, and an order for 30.

**What it did.** A reported an `addition` of 2 with no `change_range`, and showed a `count` of exactly 22 for 20. With no screws left, it showed 2, `stocked` and `on_order` 0. Seeds 1 to 5 all do this. No stray is fished out here, unlike in the first review's bug 1.

**Other ways to see it.**
- Lighter parts need fewer moves. From 100 washers of 0.5 g, take 20, put 15 back singly, and put the other 5 in A. It shows exactly 21 for 20, on each of seeds 1 to 10.
- One return is enough after a lean. With the usual 20 bolts, lean on B for 600 seconds, take 12 after 598, and wait 7. Put 11 back, and the last in A. It shows exactly 22 for 20.
- It also spoils a return. After the 39 above, take 2 screws from A, and put the last bolt back in B. That should be an `addition`, but it's `misplaced`, as 2 screws from A.

### Bug 2. In ordinary use the estimate creeps up, until an empty bin never orders
**Input.** Use `--seed 4`, and only bin A, with a reorder point of 20 and a target of 1,000, not cautious. Take 10 screws at a time. Whenever an order opens, put in just its quantity, take the next 10, and then `receive` the true count for that order. There are no strays, bumps, leans or changes of temperature.

**The right answer.** A orders before it runs out, or at the latest once its scale shows that it's empty. Every part was the bin's own, the sample was true, and the rack was told each delivery's true count. Neither of README.md's cases where "the estimate may be far off" fits, and nothing tells a user to recount such a bin on a schedule.

**What it did.** Each delivery was booked as 2 more than it was, and none of that was ever corrected. After 11 deliveries A was empty. It showed `grams` 0.17, but a range of 0 to 65 with an estimate of 22, which would weigh 55 g. Its level was `maybe_low`, and `on_order` was 0. With nothing left to take, it was the same an hour later.

Within 3,000 picks, this happened on 4 of seeds 1 to 20, and on 8 with parts of 1 g. Receiving in time prevented it for picks of 10, but not for picks of 300: then 8 of the 20 ran out, the first after 69 deliveries. The range included the real count each time that a bin ran out. On seed 4, a `recount` opened the order, and a cautious bin didn't get stuck.

### Bug 3 (minor). Parts moved between two bins of the same part are `misplaced` if the first is still disturbed
**Input.** Add B2, with 20 more bolts, and learn it. Take 4 screws from A. Start a `lean` of 10 seconds on B, take 2 bolts from B at once, and a second later put them in B2. Wait 15 seconds.

**The right answer.** B2 reports an `addition` of 2, as it does without the lean. README.md says that a gain is "always an `addition` if at least that much of that part was taken in the last five minutes, from any of its bins", and that the rack looks for up to ten parts from a bin that's still being disturbed.

**What it did.** B2 reported `misplaced`, as 4 screws from A (`same_handful`). Even after B reported its withdrawal of 2, B2 showed `stray_grams` 9.917, and a range of 20 to 22 with an estimate of 20, for 22.

### More known gaps, for the owner to decide
README.md names each of these, and the first review doesn't list them. In the first three A is cautious, and still ends up empty, `stocked` and with nothing on order.
- A second picker. With 100 bolts in B, take 12, and put them in A a second later. Meanwhile someone takes a bolt from B each second, three times. A shows exactly 44 for 20, and 24 once its screws are gone. The advice to let B settle is hard to follow when it's someone else who's using it.
- Strays from a bin that isn't learned yet. Take 12 bolts from one, and put them in A. A shows exactly 24 once its screws are gone.
- Learning a bin whose range allows for strays. Take 15 bolts and put 12 in A, which shows 20 to 44. Count its 20 screws, and `learn` 20 without `no_strays`. That's accepted, and a screw now weighs 5.5 g. Take 11 and then 9, and the empty bin shows exactly 11.
- Light parts that were taken singly. Take 50 parts of 0.1 g one at a time, and put them all in A. It shows exactly 22 for 20.
- Learning a much-used bin. After 200 bumps, `learn` accepts A's 20 screws with no warning, but a `take` of 10 is then given as 7 to 26. After 400, it's refused with `sample_too_light`.
