// HyperLogLog sketches, which estimate how many distinct visitors they were given.
//
// The top bits of a visitor's hash choose a register, and the register keeps the longest run of
// zeros that it has seen at the start of the other bits. Sketches are stored, so none of these
// sizes can change.
import json { Json }
import server/store

const register_bits = 12
const register_count = 1 << register_bits
const max_rank = 64 - register_bits + 1

// Most pages have few visitors in a day, so a sketch lists its registers until this many are set.
const max_sparse_size = 256

// 1.04 / sqrt(register_count)
const standard_error = 0.016

pub type Register = Int where 0 <= it < register_count

type Registers = sparse(Map<Register, u8>) | dense(Ranks)
type Ranks = List<u8> where it.size == register_count

pub type Sketch { registers: Registers = :sparse(Map()) }
pub Sketch is store.Row
pub Sketch is Equal

// The only number that a sketch gives out. Its JSON says that it's an estimate.
pub type Estimate { pub readonly estimate: Int, standard_error: F64 }
pub Estimate is Json
pub Estimate is Equal

pub fn Sketch.new() -> Sketch {
  claim every register: Register { result.rank(register) == 0 }

  Sketch {}
}

pub spec fn Sketch.rank(self, register: Register) -> Int {
  match @registers {
    :sparse(ranks) => ranks.get(register) else 0
    :dense(ranks) => ranks[register]
  }
}

// The rank that one visitor gives a register, which is 0 for all but their own.
pub spec fn rank_from(hash: u64, register: Register) -> Int {
  if register == register_of(hash) { rank_of(hash) } else { 0 }
}

pub fn Sketch.add(edit self, hash: u64) {
  claim every register: Register {
    @rank(register)
      == if register == register_of(hash) {
        max((old self).rank(register), rank_of(hash))
      } else {
        (old self).rank(register)
      }
  }

  @raise(register_of(hash), rank_of(hash))
}

// Afterward this is the sketch of everyone who was in either.
pub fn Sketch.merge(edit self, other: Sketch) {
  claim every register: Register {
    @rank(register) == max((old self).rank(register), other.rank(register))
  }

  match other.registers {
    :sparse(theirs) => for register, rank in theirs { @raise(register, rank) }
    :dense(theirs) => {
      var ranks = @dense_ranks()
      for register in 0..register_count { ranks[register] = max(ranks[register], theirs[register]) }

      @registers = :dense(ranks)
    }
  }
}

// Uses the improved estimator of Ertl, "New cardinality estimation algorithms for HyperLogLog
// sketches" (2017), which needs no table of biases. Its term for full registers is left out, since
// that only matters near 2^64 visitors.
//
// `at_most` is a number that the visitors are known not to exceed, such as their views.
pub fn Sketch.estimate(self, at_most: Size) -> Estimate {
  claim 0 <= result.estimate <= at_most

  var rank_counts = [0; max_rank + 1]
  match @registers {
    :sparse(ranks) => {
      rank_counts[0] = register_count - ranks.size
      for _, rank in ranks { rank_counts[rank] += 1 }
    }
    :dense(ranks) => for rank in ranks { rank_counts[rank] += 1 }
  }

  if rank_counts[0] == register_count { return Estimate { estimate: 0, standard_error } }
  size = F64(register_count)
  var sum = 0.0
  for rank in reverse 1..=max_rank { sum = (sum + F64(rank_counts[rank])) / 2.0 }
  sum += size * sigma(F64(rank_counts[0]) / size)
  visitors = size * size / (2.0 * F64(2).ln() * sum)
  Estimate { estimate: visitors.round().to_int_clamped(0, at_most), standard_error }
}

// The paper's correction for empty registers, where `share` of them, less than 1, are empty.
fn sigma(share: F64) -> F64 {
  var power = share, weight = 1.0, sum = share
  loop {
    power *= power
    next = sum + power * weight
    if next == sum { return sum }
    sum = next
    weight *= 2.0
  }
}

fn register_of(hash: u64) -> Register {
  claim result == Int(hash) / (1 << 52)

  Int(hash >> (64 - register_bits))
}

fn rank_of(hash: u64) -> u8 {
  claim 1 <= result <= 53  // So every visitor leaves a mark.

  u8(min((hash <<% register_bits).leading_zeros() + 1, max_rank))
}

fn Sketch.raise(edit self, register: Register, rank: u8) {
  if @registers is :sparse(ranks) and ranks.size == max_sparse_size and not ranks.has(register) {
    @registers = :dense(@dense_ranks())
  }

  match edit @registers {
    :sparse(ranks) => ranks[register] = max(ranks.get(register) else 0, rank)
    :dense(ranks) => ranks[register] = max(ranks[register], rank)
  }
}

fn Sketch.dense_ranks(self) -> Ranks {
  claim every register: Register { result[register] == @rank(register) }

  match @registers {
    :sparse(ranks) => {
      var all = List.filled(register_count, u8(0))
      for register, rank in ranks {
        invariant every other: Register {
          all[other] == if _rest.has(other) { 0 } else { @rank(other) }
        }

        all[register] = rank
      }

      all
    }
    :dense(ranks) => ranks
  }
}
