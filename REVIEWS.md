# Reviews

## 2027-01-07: independent review
No bug was found in the package's answers. Three of its choices can hurt a user, and README.md said too much in a few places.

### For the owner to decide
Each of these followed the spec, so the review left the code unchanged. The owner has since settled them: `growth_limit` was added for the first, and the other two stay as they are. Prices are 2 for a copy and 1 for waste, with the default settings.

1. **One huge buffer makes later ones huge.** Report 1,000 buffers of 100 elements, one of a billion, and then the lengths 100 to 1,099 in turn. Each buffer that's the first of its size class is told to grow to 1,073,741,824 elements, and the site costs 8.8 times what doubling does. Without the huge report it costs 78% less than doubling. A steady load can lose too: 200,000 lengths with a very heavy tail (Pareto, shape 0.8) cost 28% more than doubling. `savings` does show these losses.
2. **A buffer that's written in large pieces can cost more than by doubling, while `savings` shows a gain.** Write 1,000 buffers in one piece each, alternately 1,024 and 2,048 long. Following the advice costs 513,040. Doubling from 8, straight to the capacity that holds the piece, costs 16,000. `savings` says that 83% was saved, since it charges doubling for every capacity on the way.
3. **A kept buffer can use up the whole saving, and `savings` doesn't show it.** At a site whose buffers all end at 1,024, a buffer of 3,056 is worth keeping for ever. It wastes 2,032 on each job, which is all that doubling costs, while `savings` says that 99.9% was saved.

### What README.md had wrong
- It called it proved that the advice never costs more than doubling, without saying that this is for buffers filled one element at a time (see 2).
- It described `savings` as what was copied and wasted, though that's an estimate (see 2 and 3).
- It had weights halved after a half-life's last report. They're halved by the next report, before that is counted.
- Its times left out plans with many steps, which come when waste is far dearer than copying. At prices of 0 and 1, `next_capacity` took up to 290 ns where it said 25, and in the plain form `should_keep` took 19 µs where it said 3.

### What was tried
- An optimized program that added the package with `stet add`, against a model in Python with unbounded integers. All 1.2 million comparisons agreed, in 8,000 runs: advice, keeping, each figure of `savings`, and `site_names`. They had prices of 0 and a million, half-lives of 1 and a billion, lengths around 2^31 and up to the largest Int, forgotten sites, and names that were empty or nearly alike.
- The parts that are only tested. Twelve slips were planted in the savings, `site_names`, the choice of form and the fading constants, and the tests caught each one.
- Each setting, and a length, out of range: all panic at the call. The estimate for overflowing a lifetime total is right, at over 3 trillion reports by hand.
- README.md's example, a copied Predictor, and eight tasks reporting to a shared one.
- A million sites, which take about 540 bytes each. Sites that are forgotten as they come don't build up.
- `stet test --for 5m`, `--optimized` and `--js`, `stet release`, and `stet prove deps` in the importing program, which all pass. With `--wasm` nothing failed, but the test of every small histogram ran out of time.
