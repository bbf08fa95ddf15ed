# presize
Learns how large each call site's buffers end up, and recommends starting sizes and growth steps that balance copying against unused space.

Add it to your project with `stet add PATH/TO/THIS/FOLDER me/presize`. Then:

```stet
import me/presize { Costs, Predictor, Settings }

fn main() {
  // A copied element costs twice as much as an unused one, and an allocation 500 times as much.
  costs = Costs { copied: 2, wasted: 1, allocation: 500 }
  var predictor = Predictor.new(Settings { costs })

  // The capacity of the buffer that was kept from the last job, or 0 if there's none.
  var kept = 0
  for n in 0..100 {
    length = if n % 10 == 9 { 5000 } else { 100 }

    // Start with the kept buffer or a new one, and grow it whenever it's full.
    var capacity = if kept > 0 { kept } else { predictor.initial_capacity("reply") }
    while capacity < length { capacity = predictor.next_capacity("reply", capacity + 1) }

    // Report the job, and then ask how much of its buffer to keep for the next one.
    if kept > 0 {
      predictor.record_kept("reply", length, started_with: kept)
    } else {
      predictor.record("reply", length)
    }

    // Trim the buffer to this capacity, or free it if that's 0.
    kept = predictor.capacity_to_keep("reply", capacity)
  }

  savings = predictor.savings("reply")
  Console.print("steps {predictor.steps("reply")}")  // [112, 5120]
  Console.print("kept {savings.kept} of {savings.buffers}")  // 99 of 100
  Console.print("allocations {savings.recommended.allocations}")  // 20
  Console.print("saved {savings.saved()}")  // 469008
}
```

The package only gives advice, so it suits any kind of buffer. demo/main.stet follows the advice with real ones. If you know a buffer's final length beforehand, simply allocate that much.

| Call | What it does |
|-|-|
| `record(site, length)` | Reports the length that a new buffer reached. |
| `record_kept(site, length, started_with)` | The same for a kept buffer, with the capacity that it had before the job, after any trimming. That can be any capacity, whether or not keeping it was advised. Only the savings differ from `record`. |
| `initial_capacity(site)` | The capacity for a new buffer. It can be 0, if some of the site's buffers stay empty. |
| `next_capacity(site, needed)` | The capacity to grow to, when a buffer can't hold `needed` elements in all. |
| `should_keep(site, capacity)` | Whether to clear a used buffer and keep it, as it is, for the site's next job. |
| `capacity_to_keep(site, capacity)` | The capacity to keep a used buffer at: its own, a smaller one to trim it to, or 0 to free it. Use this if your allocator can shrink a block in place, and `should_keep` if it can't. |
| `savings(site)` | An estimate of what the advice and plain doubling have each `copied`, `wasted` and `cost` so far, and their `allocations`, with `saved()` and `fraction()`. It counts the site's `buffers`, and how many were `kept`. Its `expected_per_buffer` is what today's advice saves on the histogram, for new buffers. The totals can be too high if a site's jobs overlap, as explained below. |
| `steps(site)` | The recommended sequence of capacities. |
| `site_names()`, `forget(site)` | Lists the sites, or drops one. A site is kept until it's dropped, so name sites in your code, and not from input. |

| Setting | Default | What it is |
|-|-|-|
| `costs` | | The relative prices of a `copied` element and a `wasted` one, each from 0 to a million, and of an `allocation`, from 0 to a billion. That one is 0 if it's left out. |
| `half_life` | 256 | The number of reports after which older ones count half as much, from 1 to a billion. |
| `doubling_start` | 8 | Where plain doubling starts, rounded up to a size class. A site with no reports doubles from here. |
| `retention_limit` | 65,536 | The largest capacity that can be worth keeping. **Choose a size class,** such as a power of two. Lengths are rounded up to a class, so any other limit can stop all keeping at a site whose jobs are just under it. The histogram can't tell 900 from 1,024, so jobs of 900 start at 1,024, and a limit of 1,000 keeps none of their buffers. |
| `growth_limit` | 64 | How many times larger a step can be than the one before it, from 2 to the largest Int. A buffer's first allocation isn't limited. |

Lengths and capacities count elements, from 0 to the largest Int. A number outside its range panics, so test one from outside first, as in `presize.Length.of(n)`. A Predictor is a plain value, so give each task its own, or put it in a shared type.

## Choosing the prices
Only the ratios matter, so take `wasted` as the unit, and say how many unused elements you'd put up with to avoid each of the others.

- **`wasted`** is for room for one element that's still unused when a job ends. Make it 1, or 10 or 100 if you need finer ratios.
- **`copied`** is for moving one element when a buffer grows. Start at twice `wasted`. Raise it if time matters more than memory or elements are slow to move, and lower it if memory is tight.
- **`allocation`** is for one call to the allocator and the later free, whatever the size. Time that, divide by the time to copy one element, and multiply by `copied`. If it takes 25 ns and a byte is copied in 0.1 ns, that's 250 copies, or 500 at `copied: 2`. Larger elements make it smaller.

A dearer allocation gives fewer, larger steps, and makes larger buffers worth keeping as they are. At a site whose buffers all end at 1,024, the example's prices make that so up to 1,149. **Set it if you keep buffers.** At 0, keeping is only compared with doubling, so `should_keep` has that site keep one of 3,056 for ever, though a new one would be cheaper. `capacity_to_keep` trims both to 1,024.

## How it decides
- **Cost.** A buffer is filled one element at a time. Each time it outgrows a capacity, that many elements are copied. The capacity that's unused at the end is wasted. A new buffer makes an allocation for its initial capacity, unless that's 0, and any buffer makes one each time it grows. Doubling pays for its allocations too. A buffer that's written in large pieces skips some of those copies, and doubling can then be much cheaper than the advice.
- **Size classes.** Each length up to 8 is a class, and then there are four to each doubling: 10, 12, 14, 16, 20, 24 and so on, up to the largest Int. The histogram counts a length as the smallest class that holds it, which is at most a quarter larger.
- **Fading.** A report weighs 256. After every `half_life` reports at a site, the next one first halves the weights, rounding down. So a report on its own is gone within nine half-lives. Time plays no part.
- **Steps.** Each report makes the site's sequence the cheapest one for its histogram that keeps to `growth_limit` and ends at the histogram's largest class. Any size class can be a step, the first included, even if no buffer ended in it. Beyond the last step it doubles.
- **The limit.** Each step is at most `growth_limit` times the one before. So after a thousand buffers of 100 elements and one of a billion, with copies at 2, waste at 1 and free allocations, a buffer that needs 113 grows to 4,096. A first allocation isn't limited: that's the first step, or the second if the first is 0. It can be as large as the histogram's largest class, as when a site's only report was huge, its other buffers all stayed empty, or waste is free or far cheaper than allocating.
- **Keeping.** A used buffer is worth keeping if it's within `retention_limit`, it's at least as large as a new buffer's first allocation, and starting from it costs no more on the histogram than a new buffer does. If allocations have a price, that new buffer follows the advice, and its first allocation is charged at exactly a quarter of the price, since it would be kept in its turn. But against a used buffer of exactly the first allocation's size, it's charged the full price. If the first step is 0, only buffers that aren't empty make that allocation. If allocations are free, the new buffer doubles.
- **Trimming.** A buffer that's worth keeping is trimmed to the site's first allocation if starting from that size is cheaper on the histogram, at any prices. On a tie it stays as it is. Any other buffer is trimmed to the first allocation, if it's larger than that and a buffer of that size is worth keeping. Otherwise it's freed. So even a large buffer is freed if the first allocation is above `retention_limit`, or if the first step is 0 and so many buffers stay empty that keeping one would waste more than it saves. If 0 is the only step, the first allocation is 1. Trimming costs nothing, and isn't an allocation. But it follows the histogram, so where lengths keep rising it can cost more than leaving the buffer as it is, since the next job has to grow it again.
- **Savings.** Each report is priced by its exact length, as a buffer that was filled one element at a time, by the advice given before that report. So the figures don't show what large writes really cost. The advice's buffer is new, unless it was reported by `record_kept`, and then it starts at that capacity with no allocation. Doubling's is always new. `saved()` can be negative, if a site's sizes change or a few are far larger than the rest, while `expected_per_buffer` never is.
- **Overlapping jobs.** A report doesn't say what its job was told, so it's priced by the latest advice, even if other reports changed that while the job ran. The savings can then be too high. If eight tasks each fill a new buffer to 1,000 at a new site, and only then report, they've all doubled, made 64 allocations and saved nothing. At the example's prices, `savings` says that they made 15, and saved 80%.

## Speed
At a busy service with 200 sites, all the calls for one buffer take about 60 to 80 ns together (bench/serializers.stet). That's the same with an allocation price of 500 and most buffers kept or trimmed. A site takes about 560 bytes, and 28 more for each size class after its fourth.

| Call | Time |
|-|-|
| `initial_capacity`, `next_capacity` | 5 to 25 ns |
| `should_keep` | 5 to 45 ns |
| `capacity_to_keep` | 15 to 100 ns. In any form, it's at most the work of three calls of `should_keep` and one of `next_capacity` |
| `record`, if the buffer fitted in its initial capacity | Usually 15 to 20 ns |
| `record`, if it had to grow | About 0.1 to 0.5 µs, depending on how widely the site's lengths are spread |
| `record_kept` | About 4 ns more than `record` for the same length, whatever the capacity |

The advice is always up to date. A site keeps its search between reports, and only redoes the part that a report could change. Names of 8 to 40 bytes are the quickest to look up. Without AVX-512, `record` takes up to about half as long again at a site whose lengths are spread very widely.

That quick form is used while a site's lengths and `doubling_start` are at most 2^31, and its costs are at most 2^51. That's the largest of those times the sum of the two element prices, plus the allocation price, all times the site's total weight. With the default half-life, lengths up to 16 million fit if the element prices add up to 1,000, and an allocation is at most 400 million. Any other site takes a plain form until its numbers fit again. It gives the same answers, but plans from scratch in each `record`, which takes up to about 7 µs, and `should_keep` takes up to about 4 µs.

Those times are for sequences of up to about 20 steps. If waste is far dearer than copying, nearly every size class can be a step. Then `next_capacity` and `should_keep` take up to about 0.3 µs in the quick form, and `record` and `should_keep` up to about 20 µs in the plain form. bench/main.stet and bench/unusual.stet measure both forms.

All of that is for sites that the growth limit doesn't touch. While a site's cheapest sequence would break the limit, it takes the plain form, and every `record` also searches all the size classes from its smallest to its largest. `initial_capacity` and `next_capacity` are as quick as ever, and `should_keep` is as in the plain form.

| A site that the limit touches | `record` |
|-|-|
| Lengths from 100 to 10,000 | About 1 µs |
| From 100 to a million | About 2.5 µs |
| From 100 to a billion | About 4 to 6 µs |
| From 1 to the largest Int | About 12 to 20 µs |
| The same, with a limit of 2^32 to 2^62 in place of 64 | About 40 to 90 µs |

## What's proved
These are claims on the public calls in presize.stet. They hold for any settings, names and lengths, whichever form a site is in. Their costs include allocations.

- **Growth.** `next_capacity` holds the length requested, up to the largest Int, and never overflows.
- **The growth limit.** The steps are rising size classes that keep to `growth_limit`, and end at the histogram's largest class. `next_capacity` is at most `growth_limit` times the length requested, unless it's the site's first allocation.
- **The histogram.** A site's histogram is exactly what was reported to it. It starts empty, each report adds the same weight to the smallest size class that holds its length, and the weights are halved once in every half-life.
- **Kept reports.** `record_kept` leaves the same histogram, and so the same advice, as `record` does for that length.
- **Cost.** `initial_capacity` and `next_capacity` follow the sequence that `steps` returns. For new buffers with the histogram's lengths, no sequence of size classes that keeps to the growth limit is cheaper in total. Nor is doubling from any start, whatever that limit is.
- **Ties.** If several such sequences end at the largest class and are equally cheap, the advice takes the larger step where they first differ.
- **No needless limit.** If the best sequence of all keeps to the growth limit, it's the one recommended, and no sequence of any capacities is cheaper. That's always so if `growth_limit` is the largest Int.
- **Size.** `initial_capacity` is no larger than the histogram's largest class, or is the starting size if the site has no reports. The same goes for `next_capacity`, unless it's less than twice the length requested.
- **Keeping.** `should_keep` follows the rule in "How it decides" exactly. A buffer above the retention limit is never worth keeping. If allocations have a price, nor is one that costs more on the histogram than a new one.
- **Trimming.** `capacity_to_keep` follows the rule in "How it decides" exactly. Its answer is never larger than the capacity given, and is either 0 or a capacity that's worth keeping. A buffer that's worth keeping is never freed.
- **No hoarding.** `capacity_to_keep` never keeps a buffer at a capacity that costs more on the histogram than the first allocation does. If allocations have a price, or the initial capacity is above 0, it also costs no more than a new buffer.
- **No needless freeing.** If the initial capacity is above 0 and within the retention limit, `capacity_to_keep` never frees a buffer of that size or larger. If allocations have a price, then whatever the initial capacity is, it only frees a buffer that's at least as large as the first allocation if that size is above the retention limit, or costs more on the histogram than a new buffer.
- **Sites.** Reporting or forgetting one site changes no other site's advice or savings. A forgotten site gives the same advice and savings as it would in a new predictor.
- **Panics.** `initial_capacity`, `next_capacity`, `should_keep`, `capacity_to_keep`, `savings`, `steps` and `forget` never panic. `record` and `record_kept` only panic if a site's count of reports or allocations overflows an Int, or one of its other lifetime totals overflows an i128.
- **Ending.** `record`, `record_kept`, `next_capacity`, `should_keep`, `capacity_to_keep`, `savings` and `steps` always end.

Where the proofs stop:
- Costs are for buffers that are filled one element at a time. Buffers that are written in large pieces can cost more than by doubling.
- Costs are those of the histogram, which counts a length as its class. A single buffer can cost more than by doubling, and so can a site's future buffers, above all just after a huge one.
- If allocations are free, as they are by default, a buffer that `should_keep` keeps can cost far more than a new one that follows the advice, though no more than doubling. So can one that `capacity_to_keep` keeps, if the initial capacity is 0.
- An argument or a setting that's out of range still panics.
- By a calculation that isn't proved, overflowing a lifetime total takes over a trillion reports, even at the largest lengths and prices.
- The proofs assume that memory doesn't run out, and say nothing about speed.

These are only tested:
- **The figures in `savings`,** including the counts of allocations and kept buffers, and what a kept buffer is charged. They're compared with a slow model (tests/model.tests), between the two forms after every report of generated runs (src/tracked_sites.tests), and with checksums of 20 million buffers (test/serializers.sh). Those also check that free allocations and ordinary reports give the answers from before there was a price.
- `site_names`, and that a site is in the quick form whenever its numbers fit and the limit doesn't touch it.

The proofs' lemmas are in src/proofs and proofs/presize.stet. To read a file without them, run `stet doc FILE --code`.
