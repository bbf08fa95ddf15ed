// A set of size classes, which finds where a length goes among them by counting bits.

import ./histograms { Bucket, are_buckets }
import ./proofs/rungs { longest }
import ./size_classes { Length, class_number, class_of, is_class, numbers_are_in_order }

// There's a bit for each class's number, and a count of those that come before each word.
pub type ClassSet {
  words: [u64; 2] = [0; 2],
  before: [u8; 2] = [0; 2],
  pub readonly classes: ProofOnly<List<Length>> = proof_only([]),
}
  claim @before[0] == 0 and @before[1] == @words[0].count_ones()
  claim stand_for(@words, @classes)

pub spec fn classes_of(buckets: [Bucket]) -> [Length] { buckets.map(bucket => bucket.class) }

pub fn ClassSet.new() -> ClassSet { ClassSet {} }

pub fn ClassSet.of(buckets: [Bucket]) -> ClassSet {
  proved require are_buckets(buckets), every bucket in buckets { bucket.class <= longest }
  claim result.classes == classes_of(buckets)
  claim never panics

  var words = [u64(0); 2]
  for at, bucket in buckets {
    invariant stand_for(words, classes_of(buckets[..at]))

    spec earlier = words
    number = class_number(bucket.class)
    words[number >> 6] |= u64(1) << (number & 63)
    proof class_is_added(words, earlier, classes_of(buckets[..at]), bucket.class)
    prove classes_of(buckets[..at + 1]) == classes_of(buckets[..at]) + [bucket.class]
  }

  ClassSet {
    words,
    before: [0, u8(words[0].count_ones())],
    classes: proof_only(classes_of(buckets)),
  }
}

pub inline fn ClassSet.has_class_of(self, length: Length) -> Bool {
  require length <= longest
  claim result == @classes.has(class_of(length))

  number = class_number(length)
  (@words[number >> 6] & (u64(1) << (number & 63))) != 0
}

// Returns how many of the classes are too small for a length.
pub inline fn ClassSet.rank(self, length: Length) -> u8 {
  require length <= longest
  claim result == @classes.count(class => class < length)
  claim never panics

  number = class_number(length)
  smaller = @words[number >> 6] & ((u64(1) << (number & 63)) - 1)
  u8(@before[number >> 6] + smaller.count_ones())
}

spec fn stand_for(words: [u64; 2], classes: [Length]) -> Bool {
  every length: Length {
    if length <= longest {
      is_set(words, class_number(length)) == classes.has(class_of(length))
        and bits_below(words, class_number(length)) == classes.count(class => class < length)
    }
  }
}

spec fn is_set(words: [u64; 2], number: Int) -> Bool {
  require 0 <= number < 128

  (words[number >> 6] & bit(number & 63)) != 0
}

spec fn bits_below(words: [u64; 2], number: Int) -> Int {
  require 0 <= number < 128

  below = (words[number >> 6] & (bit(number & 63) -% 1)).count_ones()
  if number < 64 { below } else { words[0].count_ones() + below }
}

spec fn bit(at: Int) -> u64 {
  require 0 <= at < 64

  u64(1) <<% at
}

proof fn class_is_added(words: [u64; 2], earlier: [u64; 2], classes: [Length], class: Length) {
  require is_class(class), class <= longest, not classes.has(class)
  require stand_for(earlier, classes)

  number = class_number(class)

  require words[number >> 6] == earlier[number >> 6] | bit(number & 63)
  require words[1 - (number >> 6)] == earlier[1 - (number >> 6)]

  claim stand_for(words, classes + [class])

  numbers_are_in_order(class, class)
  prove not is_set(earlier, number)
  prove every length: Length {
    if length <= longest {
      asked = class_number(length)
      is_set(words, asked) == (is_set(earlier, asked) or class == class_of(length))
        and bits_below(words, asked) == bits_below(earlier, asked) + Int(class < length)
    }
  } by {
    numbers_are_in_order(length, class)
    bit_is_added(earlier[number >> 6], number & 63, class_number(length) & 63)
  }
}

proof fn bit_is_added(word: u64, added: Int, asked: Int) {
  require 0 <= added < 64, 0 <= asked < 64, word & bit(added) == 0

  (new, below) = (word | bit(added), bit(asked) -% 1)
  claim (new & bit(asked) != 0) == (word & bit(asked) != 0 or asked == added)
  claim new.count_ones() == word.count_ones() + 1
  claim (new & below).count_ones() == (word & below).count_ones() + Int(added < asked)

  prove new & below
    == if added < asked { (word & below) | bit(added) } else { word & below } by bits
  one_more_bit(word & below, added)
}

proof fn one_more_bit(word: u64, added: Int) {
  require 0 <= added < 64, word & bit(added) == 0
  claim (word | bit(added)).count_ones() == word.count_ones() + 1 by bits
}
