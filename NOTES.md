# Notes

## Open questions
- **Should a growth step be limited?** The spec asks for the cheapest sequence on the histogram, which skips the sizes that no buffer has ended at. If a site's buffers end at 100 elements, apart from one of a million, then a buffer that outgrows the first step jumps to a million, until that report fades. That can cost many times what doubling does, or ask for more memory than there is. Smaller steps would cost more on the histogram, so the package follows the spec. The alternative is a setting for the largest step, with the cheapest sequence that keeps to it.
- **Should costs allow for buffers that are written in large pieces?** The caller only reports a final length, so the package assumes that a buffer passes through every capacity. One that's written in a single piece doesn't, and the advice can then cost far more than doubling while `savings` shows a gain. The alternative is for callers to report the sizes of their writes too.
- **When is a buffer "worth keeping"?** The spec puts no price on an allocation, so a new buffer of the ideal size would always win. The package keeps a buffer that's at least as large as a new one would be, if starting from it costs no more on the histogram than plain doubling does. So a kept buffer can use up the whole saving, which `savings` doesn't show. The alternative is a price for an allocation, and keeping a buffer only if it beats a new one.

## Rules that must always hold
1. A recommended capacity always holds the length that I asked for, and never overflows, even for the largest Int.
2. On what a site has recorded, with buffers filled one element at a time, no sequence of capacities is cheaper than the recommended one. So it never costs more than doubling through the same size classes.
3. I'm never told to keep a buffer that's above the retention limit.
4. I'm never told to allocate more than twice what I asked for, unless the site has had a buffer of that size class, or it's the starting size that I chose, rounded up to a size class.
5. What I report for one site never changes the advice for another.
6. Old reports fade, so the advice follows a site whose sizes change.

## Other rules
- If several sequences of the histogram's size classes are equally cheap, the one whose first step is largest is recommended, and so on for each later step.
- Either price, or both, can be 0.
- Asking about a site doesn't create it. Only `record` does.
- A site with no reports keeps any buffer from its starting size up to the retention limit.
- A buffer with a capacity of 0 is never worth keeping.
- `forget` drops a site's savings along with its histogram.
