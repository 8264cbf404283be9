// A Bloom filter of stream names, so that looking for a stream skips most files that don't have it.
// All of a name's bits are in one word, so a test costs one cache miss. About 1 in 200 is wrong.
import bytes { Bytes }
import xxh

const names_per_word = 4

type Words = List<u64> where it.size > 0

pub type Filter { words: Words }

pub Filter is Bytes

pub fn hash_of(name: Str) -> u64 { xxh.xxh64(name) }

pub fn Filter.new(expected_names: Size) -> Filter {
  Filter { words: List.filled(expected_names / names_per_word + 1, u64(0)) }
}

pub fn Filter.add(edit self, hash: u64) {
  // The filter never says no to a name that was added.
  claim @may_have(hash)
  claim every other: u64 {
    if (old self).may_have(other) { @may_have(other) }
  }

  @words[word_of(hash, @words.size)] |= bits_of(hash)
}

pub fn Filter.may_have(self, hash: u64) -> Bool {
  (@words[word_of(hash, @words.size)] & bits_of(hash)) == bits_of(hash)
}

fn word_of(hash: u64, words: Size) -> Size {
  require words > 0
  claim result < words

  Int(hash >> 30) % words
}

fn bits_of(hash: u64) -> u64 {
  bit(hash) | bit(hash >> 6) | bit(hash >> 12) | bit(hash >> 18) | bit(hash >> 24)
}

fn bit(hash: u64) -> u64 { u64(1) << (hash & 63) }

test "a filter has every name that was added, and few others" {
  var filter = Filter.new(2000)
  for i in 0..2000 { filter.add(hash_of("order-{i}")) }
  var mistakes = 0
  for i in 0..2000 {
    expect filter.may_have(hash_of("order-{i}"))
    if filter.may_have(hash_of("invoice-{i}")) { mistakes += 1 }
  }

  expect mistakes < 30
}
