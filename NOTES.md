# Notes

## Open questions
None.

## Rules that must always hold
1. A recommended capacity always holds the length that I asked for, and never overflows, even for the largest Int.
2. On what a site has recorded, with buffers filled one element at a time and their allocations counted, no sequence of size classes that keeps to `growth_limit` is cheaper than the recommended one. At any limit, it never costs more than doubling from any start.
3. I'm never told to keep a buffer, trimmed or not, at a capacity that's above the retention limit.
4. I'm never told to allocate more than twice what I asked for, unless that's a size class up to the largest in the site's histogram, or it's the starting size that I chose, rounded up to a size class.
5. What I report for one site never changes the advice for another.
6. Old reports fade, so the advice follows a site whose sizes change.
7. I'm never told to grow to more than `growth_limit` times what I need, unless that's the site's first allocation.
8. When an allocation has a price, I'm never told to keep a buffer, trimmed or not, that costs more on the site's histogram than a new one.
9. While an allocation's price is 0 and no buffer is reported as kept, allocations are counted, but change no advice and no cost.
10. The capacity that I'm told to keep a buffer at is never larger than the one that I gave.
11. A buffer that's worth keeping is never freed.
12. I'm never told a capacity to keep a buffer at when trimming it to the first allocation would be cheaper on the histogram.
13. When an allocation has a price, a buffer that's at least as large as the first allocation is only freed if that size is above the retention limit, or costs more on the histogram than a new buffer.

## Other rules
- An allocation's price is a whole number from 0 to a billion, and is 0 by default. Any other value is refused.
- A new buffer makes an allocation for its initial capacity, unless that's 0, and one each time it grows. A kept buffer only makes one when it grows. Doubling pays for its allocations too.
- When an allocation has a price, a used buffer is compared with a new one that follows the advice, and otherwise with doubling. That new buffer's first allocation is charged at the full price if the used buffer is exactly that size, and otherwise at exactly a quarter of it. If the first step is 0, only buffers that aren't empty make it.
- A buffer can be reported as kept from any capacity, from 0 to the largest Int, whether or not keeping it was advised. That only changes the savings: the advice is charged for a buffer that starts at that capacity, and doubling for a new one.
- A buffer is only ever trimmed to the site's first allocation. One that ties with that size keeps its own capacity only if it's worth keeping as it is, so one above the retention limit is still trimmed.
- Trimming costs nothing, and isn't an allocation. The next job is reported as kept, from the trimmed capacity.
- If a site's only step is 0, its first allocation is 1, where doubling goes next.
- The expected saving per buffer is for new buffers, and includes their allocations.
- `growth_limit` is a whole number from 2 to the largest Int, and is 64 by default. Any other value is refused.
- Each step is at most `growth_limit` times the one before. A buffer's first allocation isn't limited: that's the first step, or the second if the first is 0.
- The spec's "cheapest sequence" is the cheapest that keeps to the limit and ends at the histogram's largest class. Any size class can be a step, the first included, even if no buffer ended in it.
- If several such sequences are equally cheap, the one with the larger step where they first differ is recommended.
- Any of the prices, or all of them, can be 0.
- Asking about a site doesn't create it. Only `record` and `record_kept` do.
- A site with no reports keeps any buffer from its starting size up to the retention limit, at any price.
- A buffer with a capacity of 0 is never worth keeping.
- `forget` drops a site's savings along with its histogram.
