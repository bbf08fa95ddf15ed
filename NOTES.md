# Notes

## Open questions
None.

## Rules that must always hold
1. A recommended capacity always holds the length that I asked for, and never overflows, even for the largest Int.
2. On what a site has recorded, with buffers filled one element at a time, no sequence of size classes that keeps to `growth_limit` is cheaper than the recommended one. At any limit, it never costs more than doubling from any start.
3. I'm never told to keep a buffer that's above the retention limit.
4. I'm never told to allocate more than twice what I asked for, unless that's a size class up to the largest in the site's histogram, or it's the starting size that I chose, rounded up to a size class.
5. What I report for one site never changes the advice for another.
6. Old reports fade, so the advice follows a site whose sizes change.
7. I'm never told to grow to more than `growth_limit` times what I need, unless that's the site's first allocation.

## Other rules
- `growth_limit` is a whole number from 2 to the largest Int, and is 64 by default. Any other value is refused.
- Each step is at most `growth_limit` times the one before. A buffer's first allocation isn't limited: that's the first step, or the second if the first is 0.
- The spec's "cheapest sequence" is the cheapest that keeps to the limit and ends at the histogram's largest class. Any size class can be a step, the first included, even if no buffer ended in it.
- If several such sequences are equally cheap, the one with the larger step where they first differ is recommended.
- Either price, or both, can be 0.
- Asking about a site doesn't create it. Only `record` does.
- A site with no reports keeps any buffer from its starting size up to the retention limit.
- A buffer with a capacity of 0 is never worth keeping.
- `forget` drops a site's savings along with its histogram.
