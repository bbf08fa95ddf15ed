// Times a busy service, whose serializers build 20 million buffers at 200 sites. It prints a
// checksum of all the advice, so that two builds can be compared, and logs the time that it took.
// A first argument sets the growth limit, and a second the price of an allocation. If there's a
// third, each serializer keeps its buffer whenever it's advised to, and trims it if that's "trim".

import presize { Costs, Length, Predictor, Settings }
import random { Rng }

const site_count = 200
const busy_sites = 10
const batches = 200
const batch_size = 100_000

// A spread is the standard deviation of the logarithm of the length.
type Shape = fixed(F64) | mostly_small | log_normal(F64, F64)

data Serializer { name: Text, shape: Shape, can_shift: Bool, is_shifted: Bool = false }

data Job { serializer: u16, length: u32 }

fn log_uniform(edit rng: Rng, low: F64, high: F64) -> F64 { low * (high / low).pow(rng.float()) }

fn Serializer.new(number: Int, edit rng: Rng) -> Serializer {
  name = "api.{number}.orders.line_items.serialize_response".first_bytes(10 + rng.below(31))
  middle = log_uniform(edit rng, 200.0, 20_000.0)
  shape: Shape = match number % 4 {
    0 => :fixed(middle)
    1 => :mostly_small

    // Nineteen lengths in twenty are within this factor of each other.
    else => :log_normal(middle, log_uniform(edit rng, 10.0, 1000.0).ln() / 4.0)
  }

  Serializer { name, shape, can_shift: number % 40 is 3 | 12 | 21 | 30 }
}

fn Serializer.next_length(edit self, edit rng: Rng) -> u32 {
  if @can_shift and rng.below(5000) == 0 { @is_shifted = not @is_shifted }
  length = match @shape {
    :fixed(middle) => middle * (0.98 + 0.04 * rng.float())
    :mostly_small => (if rng.below(20) == 0 { 5000.0 } else { 100.0 }) * (0.8 + 0.4 * rng.float())
    :log_normal(middle, spread) => middle * (spread * rng.normal()).exp()
  }

  u32((if @is_shifted { 10.0 * length } else { length }).to_int_clamped(0, 4_000_000_000))
}

fn next_job(edit serializers: [Serializer], edit rng: Rng) -> Job {
  at = if rng.chance(0.5) { rng.below(busy_sites) } else { rng.between(busy_sites, site_count - 1) }
  Job { serializer: u16(at), length: serializers[at].next_length(edit rng) }
}

// Follows the advice for one buffer, and returns a number that depends on all of it.
fn build(edit predictor: Predictor, site: Str, length: Length) -> Int {
  var capacity = predictor.initial_capacity(site), copied = 0
  while capacity < length {
    copied += capacity
    capacity = predictor.next_capacity(site, capacity + 1)
  }

  predictor.record(site, length)
  copied + capacity + Int(predictor.should_keep(site, capacity))
}

// The same, for a serializer that has a spare buffer, unless its capacity is 0.
fn build_and_keep(
  edit predictor: Predictor,
  site: Str,
  length: Length,
  edit spare: Length,
  can_trim: Bool,
) -> Int {
  var capacity = if spare > 0 { spare } else { predictor.initial_capacity(site) }, copied = 0
  while capacity < length {
    copied += capacity
    capacity = predictor.next_capacity(site, capacity + 1)
  }

  if spare > 0 {
    predictor.record_kept(site, length, spare)
  } else {
    predictor.record(site, length)
  }

  spare = if can_trim {
    predictor.capacity_to_keep(site, capacity)
  } else if predictor.should_keep(site, capacity) {
    capacity
  } else {
    0
  }

  copied + capacity + spare
}

fn main() {
  var settings = Settings { costs: Costs { copied: 2, wasted: 1 } }
  args = Env.args()
  if args.get(0) is some(limit) {
    settings.growth_limit = limit.to_int() else panic("not a number")
  }

  if args.get(1) is some(price) {
    settings.costs.allocation = price.to_int() else panic("not a number")
  }

  is_keeping = args.size > 2
  can_trim = is_keeping and args[2] == "trim"

  var rng = random.new(1)
  var serializers = List.filled_by(site_count, number => Serializer(number, edit rng))
  var predictor = Predictor.new(settings)
  var jobs = List<Job>(), checksum = 0, saved: i128 = 0, expected = 0.0
  var spares = List.filled(site_count, Length(0)), times = List<Duration>()
  for _ in 0..batches {
    // Making up the lengths isn't timed.
    jobs.clear()
    for _ in 0..batch_size { jobs.push(next_job(edit serializers, edit rng)) }

    start = Clock.monotonic()
    for job in jobs {
      site = serializers[job.serializer].name
      advice = if is_keeping {
        build_and_keep(edit predictor, site, job.length, edit spares[job.serializer], can_trim)
      } else {
        build(edit predictor, site, job.length)
      }

      checksum = checksum *% 31 +% advice
    }

    for site in predictor.site_names() {
      savings = predictor.savings(site)
      saved += savings.saved()
      expected += savings.expected_per_buffer
    }

    times.push(Clock.monotonic() - start)
  }

  Console.print("advice {checksum}, saved {saved}, expected {expected}")
  if is_keeping {
    Console.print("kept {predictor.site_names().sum(site => predictor.savings(site).kept)}")
  }

  // The fastest batch is the steadier figure, on a machine that has other work.
  total = times.sum(time => time.micros())
  fastest = times.min() else 0s
  Log.line("{total / 1000} ms, or {total * 1000 / (batches * batch_size)} ns a buffer")
  Log.line(
    "fastest batch: {(F64(fastest.micros()) * 1000.0 / F64(batch_size)).to_fixed(1)} ns a buffer"
  )
}
