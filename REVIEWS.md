# Reviews

## 2027-01-08, at 1b9593a

I ran the built server over UDP, and found two bugs.

**What I tried**
- About 14,000 random shifts, compared with my own counts, books and orders. They mixed withdrawals, deliveries, timely and late `receive`s, cautious and plain ordering, cancellations, bumps, leans, drift, recounts and samples. The 1,000 with only a bin's own parts had no fault. The rest added lookalike strays, and 58 ended with a count out of range. I read the 29 shortest: six were bug 1, and the others were gaps that README.md or NOTES.md names.
- Empty, oversized, malformed and deeply nested datagrams, and the edges of the number fields. Refused commands left the later events as they were.
- Eight clients that repeated, cancelled and received at once, a restart, and a second server on the same port.
- A million events, and 60,000 moves on 500 bins (43 s). The widest page that I could make was 7,703 bytes. A bin settled within five seconds of each of 20,000 hard bumps.

Each case below starts on a fresh server with `--manual-clock`, and five seconds pass after each `put` and `take`. Unless it says otherwise, A holds 20 screws of 2.5 g, B 20 bolts of 5 g and C 20 nuts of 3.7 g, each learned from those 20. "Cautious" means a reorder point of 10, and a target of 30 with `cautious`.

### Bug 1. After one stray is taken home, the rest of its handful gives an exact, wrong count
**Input.** Make A cautious, and then:

    take  B  12
    put   C  1   part bolt    C reports misplaced, from B
    take  C  1   part bolt    C reports cleared
    put   B  1                B reports an addition of 1
    put   A  11  part bolt
    take  A  20

**The right answer.** After the 11 bolts land, A's range includes 20. After the last `take` it includes 0, and A orders. Those bolts went straight from their own bin to a wrong one within half a minute, so rules 4 and 7 in NOTES.md apply. The rack's own events show 12 leaving B, and just one turning up. None of README.md's limits fits: the 11 were in no other bin, nothing of their weight had turned up, and the stray was taken straight home, as it advises. Without the two lines on C, the program gets it right: A shows 20 to 42, then 0 to 22, and orders 30.

**What it did.** A reported an `addition` of 22 with no `change_range`, and showed a `count` of exactly 42 for 20. After the last `take`, A had no screws, but showed a `count` of 22, `stocked`, and `on_order` 0. So a cautious bin ran out with no warning and no order. With 3 bolts for 12 and 2 for 11, A showed exactly 24 for 20, on each of seeds 1 to 5.

**The same detour also spoils a return.** Take 3 from B, and send one through C and home as above. Take 4 from A, and put the other 2 bolts back in B. README.md says that this is always an `addition`, since that much of B's part is still out. B reported `misplaced`, as 4 screws from A (`same_handful`), and showed 18 to 20 with an estimate of 18, for 20.

### Bug 2 (minor). README.md's remedy for a lost liner can be refused
**Input.** Add a bin for a part of 0.1 g. Put in a liner of 30 g, and `zero` it with `no_parts`. Put in 500 parts, and learn them. Take out the liner, and then all 500. `bump` the empty bin, and let it settle. It shows 0 to 1. Then do as README.md says: "If the empty bin still shows stock, first recount it as 0", and `zero` it with `no_parts`. Parts of 2.5 g do the same after a five-minute `lean`.

**The right answer.** The remedy works, so the bin can be zeroed and learned again.

**What it did.** `recount` 0 was refused with `weight_disagrees`, with or without `no_strays`, and `zero` with `holds_stock`. Putting ten parts in and taking them out freed it, but nothing tells a user so.

### Known gaps, for the owner to decide
README.md or NOTES.md names each of these. I saw each one, and each could hurt a user.

**A bin runs out with nothing on order.**
- Light parts, even if it's cautious. Take 100 parts of 0.1 g singly. The empty bin shows 0 to 100, `maybe_low`, with no withdrawal and no order. This is the open question in NOTES.md.
- A long lean, even if it's cautious. Take all 12 screws from a bin during an hour's lean. It shows 0 to 14, with no order.
- Strays that the rack isn't looking for, even if it's cautious. Take 12 bolts, wait 301 seconds, put them in A, and take the 20 screws. A shows exactly 24, and `stocked`.
- A wide range, if it isn't cautious. As in the ticket, an empty A shows 0 to 24, and doesn't order.

**A count is exact and wrong.**
- A delivery ends the search for parts that are still being carried, even once it's received. Take 12 bolts, deliver 12 to B and `receive` them, and put the first 12 in A. A shows 44 for 20.
- So does a lookalike elsewhere. A delivery of 2 bolts that's called `misplaced` ends the search for 4 screws, which then pass for 2 bolts in a second bin of bolts. Most of the random shifts' other wrong counts were of this kind.
- Strays that come by way of another bin. Move 2 bolts from B to C, and then to A. A shows 24 for 20.
- Swaps. With 2 bolts and 4 screws in each other's bins, B shows 20 for 18. With 2 screws out and a bolt in before it settles, A shows 20 for 18.
- A true `recount` that's inside the range doesn't expose strays. Put 400 more screws in A, and 2 new bolts. Recount it as 420, and take the bolts out. A reports a withdrawal of 4, and shows 416 for 420.
- A miscounted delivery. Put 400 screws in A, and `receive` 406. It shows 426 for 420.
- A liner of 30 g that's taken out is a withdrawal of 12 screws, and a true `recount` is refused.

**A real delivery can't be received.** Make A cautious, and take 10, so that it orders 20. Ten minutes later, take 10 bolts from B, and deliver the 20 screws. They're reported as `misplaced`, and `receive` is refused with `not_an_addition`. The order stays open, so A later empties without ordering again.
