# Notes

## Open questions
- Should the rack survive a restart? SPEC.md describes a simulator for tests and never mentions saving, so each run starts with an empty rack.
- Who may call it? SPEC.md names no sign-in, so there's none, and the server listens on the loopback address alone.

## Rules that must always hold
1. Slow drift never becomes a withdrawal, and neither does a bump or a lean.
2. A bin's opening count plus its reported changes equals its current count.
3. Zeroing a bin that's believed to hold stock is refused.
4. A count that's too uncertain to trust is given as a range, and the real count is inside it.
5. When I poll, I miss no change and get none under two numbers.
6. A request that I send again because its reply was lost is carried out only once.
