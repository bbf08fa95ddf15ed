# Reviews

## 2027-01-07: independent review
No bug was found in the package's answers. Three of its choices can hurt a user, and README.md said too much in a few places.

### For the owner to decide
Each of these followed the spec, so the review left the code unchanged. The owner has since settled them: `growth_limit` was added for the first, and the other two stay as they are. Prices are 2 for a copy and 1 for waste, with the default settings.

1. **One huge buffer makes later ones huge.** Report 1,000 buffers of 100 elements, one of a billion, and then the lengths 100 to 1,099 in turn. Each buffer that's the first of its size class is told to grow to 1,073,741,824 elements, and the site costs 8.8 times what doubling does. Without the huge report it costs 78% less than doubling. A steady load can lose too: 200,000 lengths with a very heavy tail (Pareto, shape 0.8) cost 28% more than doubling. `savings` does show these losses.
2. **A buffer that's written in large pieces can cost more than by doubling, while `savings` shows a gain.** Write 1,000 buffers in one piece each, alternately 1,024 and 2,048 long. Following the advice costs 513,040. Doubling from 8, straight to the capacity that holds the piece, costs 16,000. `savings` says that 83% was saved, since it charges doubling for every capacity on the way.
3. **A kept buffer can use up the whole saving, and `savings` doesn't show it.** At a site whose buffers all end at 1,024, a buffer of 3,056 is worth keeping for ever. It wastes 2,032 on each job, which is all that doubling costs, while `savings` says that 99.9% was saved.

### What README.md had wrong
- It called it proved that the advice never costs more than doubling, without saying that this is for buffers filled one element at a time (see 2).
- It described `savings` as what was copied and wasted, though that's an estimate (see 2 and 3).
- It had weights halved after a half-life's last report. They're halved by the next report, before that is counted.
- Its times left out plans with many steps, which come when waste is far dearer than copying. At prices of 0 and 1, `next_capacity` took up to 290 ns where it said 25, and in the plain form `should_keep` took 19 µs where it said 3.

### What was tried
- An optimized program that added the package with `stet add`, against a model in Python with unbounded integers. All 1.2 million comparisons agreed, in 8,000 runs: advice, keeping, each figure of `savings`, and `site_names`. They had prices of 0 and a million, half-lives of 1 and a billion, lengths around 2^31 and up to the largest Int, forgotten sites, and names that were empty or nearly alike.
- The parts that are only tested. Twelve slips were planted in the savings, `site_names`, the choice of form and the fading constants, and the tests caught each one.
- Each setting, and a length, out of range: all panic at the call. The estimate for overflowing a lifetime total is right, at over 3 trillion reports by hand.
- README.md's example, a copied Predictor, and eight tasks reporting to a shared one.
- A million sites, which take about 540 bytes each. Sites that are forgotten as they come don't build up.
- `stet test --for 5m`, `--optimized` and `--js`, `stet release`, and `stet prove deps` in the importing program, which all pass. With `--wasm` nothing failed, but the test of every small histogram ran out of time.

## 2027-01-07: second review, after the growth limit, the allocation price and trimming
No bug was found in the package's answers. There's one small one in the demo.

### Bug: the demo's real buffers get more room than was advised
- **Input.** Run demo/main.stet as it is, and measure what each `Buffer.grow` takes from the heap, as `sim.bytes_allocated` does in a test.
- **Right answer.** Each buffer has the capacity that was advised. README.md says that the demo "follows the advice with real ones", and it's the only example of that for a user to copy.
- **What it did.** Told to grow from 256 to 320, a buffer got 512 bytes. From 5,120 to 8,192 it got 10,240, and from 8,192 to 10,240 it got 16,384. That affected 15 growths in the run, while `Buffer.capacity` and the printed savings went by the advised sizes. By itself, a full `Buffer` of 1,792 that's told to grow to 2,560 then holds 3,584. That's the advised step for lengths spread around 1,100.

### For the owner to decide
Each of these follows the tickets or README.md. A copy costs 2, waste 1 and an allocation 500, unless it says otherwise.

1. **A site where some buffers stay empty may never keep one, though trimming would pay.** This is NOTES.md's open question, and it affects every job at such a site, not just a few. Run lengths of 0, 300 and 300 through one pooled buffer, a thousand times over. None is kept, which takes 2,010 allocations and costs 1,046,222. Keeping it at the first allocation would take 10 and cost 365,902. If one job in eight is empty and the rest are 1,100, the advice costs 2,390,870 in place of 1,279,590.
2. **At the default allocation price of 0, an oversized buffer is kept for ever and never trimmed.** Run one job of 2,000 and then 5,000 of 1,024 through one pooled buffer. It stays at 2,048, and costs 5,124,128. Trimming it to 1,024, or freeing it, would cost 7,200. README.md says to set the price, and the ticket forbids trimming a buffer that's worth keeping.
3. **One huge buffer among empty ones still makes the next one huge.** After 1,000 reports of 0 and one of a billion, a buffer that needs 1 element is told to allocate 1,073,741,824. A first allocation isn't limited.
4. **`savings` is too high when jobs overlap.** It prices a job by the advice just before its report, and not by what the job was told. Eight tasks that each fill a buffer to 1,000 at a new site, and then report, have all doubled and made 64 allocations. `savings` says that they made 15, and saved 80%.

### What was tried
- An optimized program that added the package with `stet add`, against a new model in Python with unbounded integers. All 2.8 million comparisons agreed, in 5,000 runs: steps, growth, keeping, trimming, each figure of `savings`, and `site_names`. They had prices of 0 and the highest, growth limits from 2 to the largest Int, kept buffers of any capacity, many ties, empty buffers, lengths around 2^31 and the largest Int, forgotten sites, and capacities on both sides of where keeping stops.
- Sixty of those runs under valgrind, with the same answers. Three runs of 100,000 reports at one site, and 150,000 sites with a third of them forgotten.
- Each setting, a length and a capacity out of range, which all panic at the call. Eight tasks that share a predictor lose no reports.
- bench/main.stet and bench/unusual.stet. Most times are within about twice README.md's. At a copy price of a million, `record` took up to 2.8 µs on widely spread lengths, where it says 0.5.
- Each sentence that README.md calls proved, against its claims. None was false. It didn't say among the gaps that a kept buffer can cost far more than a new one at the default price (see 2).

## 2027-01-07: third review, of other builds, very long runs and pooled buffers
No new bug was found. The code is as it was at the second review, so the bug in the demo is still there.

### For the owner to decide
Each of these follows the tickets or README.md. A copy costs 2, waste 1 and an allocation 500, and the jobs go through one pooled buffer, as in README.md's example.

1. **An oversized buffer can be kept for ever even when allocations have a price.** Run one job of 128 and then 5,000 of 16. The buffer stays at 128, and costs 562,740. Trimming it to the first allocation would cost 3,300, with the same five allocations. A kept buffer may waste a quarter of the allocation price on every job, though trimming is free, and the ticket forbids trimming one that's worth keeping. The second review found this only at a price of 0. The demo's "header" does it too: it prints `steps [96]`, but its one buffer doubles to 128 in the first job and stays there.
2. **A retention limit that isn't a size class can stop all keeping, though every job is below it.** With a limit of 1,000, run 1,000 jobs of 900. None is kept, which takes 1,007 allocations and costs 629,532. With a limit of 1,024 it takes 8 and costs 130,032. The first allocation is 1,024, so a buffer of 1,000 is too small to keep, and one of 1,024 too large. Jobs of 99,000 under a limit of 100,000 go the same way. README.md gives the rule, but doesn't say to choose a size class for the limit.
3. **If a site's first job is huge, every new buffer is huge until the next report.** After one report of a billion, `initial_capacity` is 1,073,741,824, and a pooled buffer of 128 is freed. Each job that starts before another one ends gets that much. One report of 100 brings it back to 112. README.md names this gap, and it can follow any restart, since a new predictor has no reports.
4. **Very few empty jobs can stop all keeping.** This adds to NOTES.md's open question. If one job in 200 is empty and the rest are 60,000, none of 5,000 buffers is kept, and they take 4,992 allocations. If that job has one element, 4,999 are kept and they take 39. The cost is only 3% higher.

### What was tried
- One importing program in seven builds: plain, development, release, `--min`, `--no-avx512`, JavaScript and Wasm. Each agreed with a new model in Python on all 381,739 lines of answers, in 1,200 runs. Those had lengths at the edge of the quick form and of the growth limit, predictors that were copied and swapped midway, pooled buffers, and names outside ASCII. It also builds for ARM, but wasn't run there. `stet test --js` and `--wasm` pass.
- The longest half-life, with 2.1 to 4.4 billion reports at one site, including buffers kept from the largest Int. The counts, copies and waste match those worked out by hand. A run of the largest length at the highest prices takes 2.3 µs a report, so it was only taken to 20 million.
- A search for slow cases, over 2,500 mixes of settings and of rising, falling and alternating lengths. The slowest `record` took 60 µs, and the slowest `capacity_to_keep` 73 µs. Both are within twice README.md's times. A site in the plain form takes about 300 to 400 bytes more than one in the quick form.
- README.md's loop on 1,500 steady loads of 3,000 jobs. Trimming never cost more than `should_keep` alone, never keeping, or doubling. Bursts, and lengths that keep rising or falling, gave no surprise.
- A predictor that's trained as a constant at build time, two names of 100 MB that differ only at the end, and four cores that share a predictor for 2 million jobs.
- README.md's example prints what it says, and the demo's counts of allocations match its buffers' growths.
