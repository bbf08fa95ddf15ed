# presize
Learns how large each call site's buffers end up, and recommends starting sizes and growth steps that balance copying against unused space.

## How it decides
- **Cost.** A buffer is filled one element at a time. Each time it outgrows a capacity, that many elements are copied. The capacity that's unused at the end is wasted. An allocation itself costs nothing.
- **Size classes.** Each length up to 8 is a class, and then there are four to each doubling: 10, 12, 14, 16, 20, 24 and so on, up to the largest Int. The histogram counts a length as the smallest class that holds it, which is at most a quarter larger.
- **Fading.** A report weighs 256. After every `half_life` reports at a site, its weights are halved and rounded down, so a report on its own is gone after nine half-lives. Time plays no part.
- **Steps.** Each report makes the site's sequence the cheapest one for its histogram. Beyond the last step it doubles. The sequence skips sizes that no buffer ended at, so after one huge buffer, anything that outgrows the usual sizes jumps to the huge one until that report fades.
- **Keeping.** A used buffer is worth keeping if it's within `retention_limit`, it's at least as large as a new buffer's first allocation, and starting from it costs no more on the histogram than plain doubling does.
