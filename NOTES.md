# Notes

## Open questions
None.

## Rules that must always hold
1. A recommended capacity always holds the length that I asked for, and never overflows, even for the largest Int.
2. On what a site has recorded, with buffers filled one element at a time and their allocations counted, no sequence of size classes that keeps to `growth_limit` is cheaper than the recommended one. At any limit, it never costs more than doubling from any start.
3. I'm never told to allocate far more than I need. A capacity is at most twice what I asked for, unless it's a size class up to the largest in the site's histogram, or it's the starting size that I chose, rounded up to a size class. It's also at most `growth_limit` times what I asked for, unless it's the site's first allocation.
4. I'm never told to hoard a buffer. The capacity that I'm told to keep one at, trimmed or not, is never above the retention limit or the capacity that I gave. When an allocation has a price, it never costs more on the site's histogram than a new buffer. If I ask `capacity_to_keep`, it never costs more there than the first allocation either.
5. I'm never told to free a buffer needlessly. One that's worth keeping is never freed. When an allocation has a price, one that's at least as large as the first allocation is only freed if that size is above the retention limit, or costs more on the histogram than a new buffer.
6. What I report for one site never changes the advice for another.
7. Old reports fade, so the advice follows a site whose sizes change.

## Other rules
- Asking about a site doesn't create it. Only `record` and `record_kept` do.
- At a site with no reports, any buffer from the first allocation up to the retention limit is worth keeping, at any prices.
- A buffer with a capacity of 0 is never worth keeping.
