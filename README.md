# presize
A program that builds its output in a growing buffer has to guess how much room to allocate. If it guesses too low, it keeps copying, and if it guesses too high, it wastes memory. This package learns how large your buffers end up, and tells you what size to start one at, what to grow it to, and whether to keep it for the next job.

It only gives advice, so it suits any kind of buffer. If you know a buffer's final length beforehand, you don't need it: simply allocate that much.

## A first program
Run `stet add PATH/TO/THIS/FOLDER me/presize` in your project. If you have none yet, start with an empty folder and a file package.stet that has the line `stet 2`. Then save this as main.stet, and run it with `stet run main.stet`.

```stet
import me/presize { Costs, Predictor, Settings }

fn main() {
  // A copied element costs twice as much as an unused one, and an allocation 500 times as much.
  costs = Costs { copied: 2, wasted: 1, allocation: 500 }
  var predictor = Predictor.new(Settings { costs })

  // The capacity of the buffer that was kept from the last job, or 0 if there's none.
  var kept = 0
  for n in 0..100 {
    length = if n % 10 == 9 { 5000 } else { 100 }

    // Start with the kept buffer or a new one, and grow it whenever it's full.
    var capacity = if kept > 0 { kept } else { predictor.initial_capacity("reply") }
    while capacity < length { capacity = predictor.next_capacity("reply", capacity + 1) }

    // Report the job, and then ask how much of its buffer to keep for the next one.
    if kept > 0 {
      predictor.record_kept("reply", length, started_with: kept)
    } else {
      predictor.record("reply", length)
    }

    // Trim the buffer to this capacity, or free it if that's 0.
    kept = predictor.capacity_to_keep("reply", capacity)
  }

  savings = predictor.savings("reply")
  Console.print("steps {predictor.steps("reply")}")
  Console.print("kept {savings.kept} of {savings.buffers}")
  Console.print("allocations {savings.recommended.allocations}")
  Console.print("saved {savings.saved()}")
}
```

It prints this:

```text
steps [112, 5120]
kept 99 of 100
allocations 20
saved 469008
```

The predictor has learned to start these buffers at 112 elements, and to jump to 5,120 if that's too small. At the given prices, that cost 469,008 less than doubling a new buffer for each job.

To see the advice followed with real buffers, run `stet run demo/main.stet` in this folder. In a JavaScript build, the demo's buffers don't get exactly the advised room, because Stet's `reserve_exact` is the same as `reserve` there.

## Terms
- A **site** is a place in your code that builds buffers, such as "reply" above. You name it, and the package learns about each site separately.
- A **job** is one use of a buffer, from empty to its final length.
- A **size class** is one of the capacities that the package recommends. Each number up to 8 is a class, and then there are four to each doubling: 10, 12, 14, 16, 20, 24 and so on, up to the largest Int.
- A site's **histogram** counts the lengths that were reported there. It counts each as the smallest size class that holds it, which is at most a quarter larger.
- A site's **steps** are the capacities that a new buffer is advised to grow through. Beyond the last step, it doubles.
- The **first allocation** is the first room that a new buffer gets. That's the first step, or the second if the first is 0. If 0 is the only step, it's 1.

## Calls
| Call | What it does |
|-|-|
| `initial_capacity(site)` | Returns the capacity for a new buffer. It can be 0, if some of the site's buffers stay empty. |
| `next_capacity(site, needed)` | Returns the capacity to grow to, when a buffer can't hold `needed` elements in all. |
| `record(site, length)` | Reports the length that a new buffer reached. |
| `record_kept(site, length, started_with)` | Reports the length that a kept buffer reached, and the capacity that it started the job with, after any trimming. That can be any capacity, whether or not keeping it was advised. Only the savings differ from `record`. |
| `capacity_to_keep(site, capacity)` | Returns the capacity to keep a used buffer at: its own, a smaller one to trim it to, or 0 to free it. Use this if your allocator can shrink a block in place. |
| `should_keep(site, capacity)` | Says whether a used buffer is worth keeping as it is. Use this if your allocator can't shrink one. |
| `savings(site)` | Estimates what the advice and plain doubling have each `copied`, `wasted` and `cost` so far, and their `allocations`. `saved()` and `fraction()` compare the two. It also counts the site's `buffers`, and how many were `kept`. |
| `steps(site)` | Returns the site's steps. |
| `site_names()` | Lists the sites that have reports, in order of name. |
| `forget(site)` | Drops a site's histogram and savings. A site takes memory until it's dropped, so name sites in your code, and not from input. |

Lengths and capacities count elements, from 0 to the largest Int. An argument or a setting that's out of range panics, so test a number from outside first, as in `presize.Length.of(n)`. A Predictor is a plain value, so give each task its own, or put it in a shared type.

## Settings
| Setting | Default | What it is |
|-|-|-|
| `costs` | | The prices of a `copied` element and a `wasted` one are each from 0 to a million. That of an `allocation` is from 0 to a billion, and is 0 if it's left out. |
| `half_life` | 256 | Older reports count half as much after this many new ones. It's from 1 to a billion. |
| `doubling_start` | 8 | Plain doubling starts here, rounded up to a size class. So does a site with no reports, which doubles. |
| `retention_limit` | 65,536 | No larger capacity is worth keeping. **Choose a size class,** such as a power of two, since any other limit can stop all keeping for jobs just under it. Jobs of 900 start at 1,024, so a limit of 1,000 keeps none of their buffers. |
| `growth_limit` | 64 | Each step after the first allocation is at most this many times the one before. It's from 2 to the largest Int. |

Only the ratios of the prices matter, so say how many unused elements you'd put up with to avoid a copy or an allocation.
- **`wasted`** is the price of room for one element that's still unused when a job ends. Make it 1, or 10 or 100 if you need finer ratios.
- **`copied`** is the price of moving one element when a buffer grows. Start at twice `wasted`. Raise it if time matters more than memory or elements are slow to move, and lower it if memory is tight.
- **`allocation`** is the price of one call to the allocator and the later free, whatever the size. Time that, divide by the time to copy one element, and multiply by `copied`. If it takes 25 ns and a byte is copied in 0.1 ns, that's 500 at `copied: 2`. A higher price gives fewer and larger steps, and makes larger buffers worth keeping.

**Set the allocation price if you keep buffers.** At 0, a used buffer is only compared with doubling, so it can cost far more than a new one that follows the advice. Where every job ends at 1,024, `should_keep` then keeps a buffer of 3,056 for ever, while at the example's prices it keeps none above 1,149. `capacity_to_keep` trims both to 1,024, but it can make the same mistake at a site whose first step is 0.

## How it decides
**Cost.** A buffer is taken to be filled one element at a time. Each time it outgrows a capacity, it copies that many elements and makes an allocation. A new buffer also makes one for its initial capacity, unless that's 0. The capacity that's unused at the end is wasted. Doubling is priced in the same way.

**Fading.** A report adds a weight of 256 to the histogram. After every `half_life` reports at a site, the next one first halves the weights, rounding down. So a report on its own is gone within nine half-lives. Time plays no part.

**Steps.** After each report, the steps are the cheapest sequence for the histogram that keeps to `growth_limit` and ends at the histogram's largest class. If several tie, the advice takes the larger step where they first differ. Any size class can be a step, the first included, even if no buffer ended in it. So after a thousand buffers of 100 elements and one of a billion, a buffer that needs 113 grows to 4,096 at the example's prices, and not to a billion.

**Keeping.** A used buffer is worth keeping if it's at least as large as the first allocation, it's within `retention_limit`, and starting from it costs no more on the histogram than a new buffer does. That new buffer is priced in one of three ways:
1. If allocations are free, it doubles.
2. Otherwise, if the used buffer is exactly the size of the first allocation, the new one follows the advice at the full price.
3. Otherwise, it follows the advice, but pays exactly a quarter of the price for its first allocation, since it would be kept in its turn. If the first step is 0, only buffers that aren't empty make that allocation.

**Trimming.** `capacity_to_keep` takes the first of these that applies. Trimming costs nothing, and isn't an allocation.
1. A buffer keeps its own capacity if it's worth keeping, and starting from the first allocation wouldn't be cheaper on the histogram.
2. It's trimmed to the first allocation if it's larger than that, and a buffer of that size is worth keeping.
3. It's freed. So even a large buffer is freed if the first allocation is above `retention_limit`, or if the first step is 0 and so many buffers stay empty that keeping one would waste more than it saves.

**Savings.** Each report is priced by its exact length, and by the advice just before that report. The advice's buffer is new, unless it was reported by `record_kept`, and then it starts at that capacity with no allocation. Doubling's buffer is always new. `expected_per_buffer` is what today's advice saves a new buffer, on average over the histogram, and it's never negative.

## Where the advice can mislead
- **Large writes skip copies.** If a buffer is written in large pieces, doubling can be much cheaper than the advice, and `savings` won't show it.
- **The advice is only the cheapest for the histogram.** A single buffer can cost more than by doubling, and so can a site's future buffers, above all just after a huge one. `saved()` can be negative if a site's sizes change, or a few are far larger than the rest.
- **The first allocation isn't limited.** It can be as large as the histogram's largest class. That can happen if a site's only report was huge, if its other buffers all stayed empty, or if waste is free or far cheaper than allocating.
- **Trimming can cost more where lengths keep rising,** since the next job has to grow the buffer again.
- **The savings can be too high if a site's jobs overlap,** since a report doesn't say what its job was told. If eight tasks each fill a new buffer to 1,000 at a new site, and only then report, they've all doubled, made 64 allocations and saved nothing. At the example's prices, `savings` says that they made 15, and saved 80%.

## Speed
At a busy service with 200 sites, all the calls for one buffer take about 60 to 80 ns together. A site takes about 570 bytes, and 28 more for each size class after its fourth. The programs in bench/ measure the times.

A site is normally in a quick form, which only redoes the work that a report could change. Otherwise it's in a plain form, which gives the same answers but plans from scratch after each report.

| Call | Quick form | Plain form |
|-|-|-|
| `initial_capacity`, `next_capacity` | 5 to 25 ns | 5 to 25 ns |
| `should_keep`, `capacity_to_keep` | 5 to 80 ns | Up to about 4 µs |
| `record`, `record_kept` | About 20 ns, or 0.1 to 0.5 µs if the length is above the first step | Up to about 7 µs |

**High prices can take a site out of the quick form.** At a copy price of a million, lengths above about 16,000 are enough, and `record` then takes about 1 to 4 µs. The quick form needs lengths and a `doubling_start` of at most 2^31, and costs of at most 2^51. Those costs are the largest of those sizes times the sum of the two element prices, plus the allocation price, all times the histogram's total weight. A site goes back to the quick form when its numbers fit again.

A site is also in the plain form while the growth limit changes its steps. `record` then takes 1 to 20 µs, or up to 90 µs with a limit of 2^32 or more.

If waste is far dearer than copying, there can be many more steps. Advice then takes up to 0.3 µs in the quick form, and a call up to 30 µs in the plain one. Names of 8 to 40 bytes are the quickest to look up. Without AVX-512, `record` can take half as long again.

## What's proved
`stet prove` proves these claims on the calls in presize.stet. They hold for any settings, names and lengths, in either form. A cost here is one on the site's histogram, as "How it decides" defines it.

- **Growth.** `next_capacity` holds the length requested, up to the largest Int, and never overflows. It's at most `growth_limit` times that length, unless it's the first allocation.
- **Size.** `initial_capacity` is no larger than the histogram's largest class, or is where doubling starts if the site has no reports. The same goes for `next_capacity`, unless it's less than twice the length requested.
- **The histogram.** It holds exactly what was reported to the site, faded by the rule above. `record_kept` leaves the same histogram and the same advice as `record`.
- **Steps.** Once a site has reports, its steps follow the rule above, ties included, and `initial_capacity` and `next_capacity` follow the steps. Doubling is never cheaper for new buffers, wherever it starts and whatever the growth limit is.
- **No needless limit.** If the best sequence of all keeps to the growth limit, it's the one recommended, and no sequence of any capacities is cheaper. That's always so if `growth_limit` is the largest Int.
- **Keeping and trimming.** `should_keep` and `capacity_to_keep` follow the rules above exactly. No buffer is kept above the retention limit, or at more than the capacity that it has.
- **No hoarding.** If allocations have a price, no buffer is kept at a capacity that costs more than a new buffer. For `capacity_to_keep`, that's also so whenever the initial capacity is above 0, and the capacity that it keeps never costs more than the first allocation does.
- **No needless freeing.** `capacity_to_keep` never frees a buffer that's worth keeping. If the initial capacity is above 0 and within the retention limit, it never frees one of that size or larger. If allocations have a price, it only frees one that's at least as large as the first allocation if that size is above the retention limit, or costs more than a new buffer.
- **Sites.** Reporting or forgetting one site changes no other site's advice or savings. A forgotten site gives the same answers as it would in a new predictor.
- **Panics.** With arguments in range, `initial_capacity`, `next_capacity`, `should_keep`, `capacity_to_keep`, `savings`, `steps` and `forget` never panic. `record` and `record_kept` only panic if a site's count of reports or allocations overflows an Int, or another of its totals overflows an i128. By a calculation that isn't proved, that takes over a trillion reports.
- **Ending.** `record`, `record_kept`, `next_capacity`, `should_keep`, `capacity_to_keep`, `savings` and `steps` always end.

The proofs assume that memory doesn't run out, and say nothing about speed.

## What's only tested
`stet test --scripts` runs the tests.
- **The figures in `savings` aren't proved.** That includes the counts of allocations and kept buffers, and what a kept buffer is charged. The tests compare them with a slow model, between the two forms after every report of generated runs, and with checksums of 20 million buffers.
- Nor is it proved that `site_names` lists the right sites, or that a site is in the quick form whenever it can be.
