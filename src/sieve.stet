// Tells quickly that a name isn't in a set. It lets through all that are, and a few others.
import parallel
import ./cells { Column }
import ./keys { Hasher }

pub type Sieve { pub readonly hasher: Hasher, words: List<u32> } where words.size > 0

// What a sieve needs to know of some names.
pub type Prints { hashes: List<u32> }

pub fn Prints.of(names: Column, hasher: Hasher) -> Prints {
  Prints { hashes: hasher.hashes_of(names).map(hash => print_of(hash)) }
}

inline fn print_of(hash: u64) -> u32 { u32(hash >> 32) }
inline fn word_of(print: u32, words: Size) -> Size { Int((u64(print) << 32).mul_high(u64(words))) }
inline fn bit_of(print: u32) -> u32 { u32(1) << (print % 32) }

pub fn Sieve.new(pieces: [Prints], hasher: Hasher) -> Sieve {
  size = pieces.sum(piece => piece.hashes.size) / 16 + 1
  words = parallel.fold(
    pieces.size,
    4,
    List.filled(size, u32(0)),
    (edit all, piece) => for print in pieces[piece].hashes {
      all[word_of(print, size)] |= bit_of(print)
    },
    (edit all, take more) => for at, bits in more { all[at] |= bits },
  )

  Sieve { hasher, words }
}

// Returns the positions of the hashes that get through.
pub simd fn Sieve.sift(self, hashes: [u64]) -> List<Size> {
  var passed = List<Size>()
  for at, hash in hashes {
    print = print_of(hash)
    if (@words[word_of(print, @words.size)] & bit_of(print)) != 0 { passed.push(at) }
  }

  passed
}
