// Random numbers for many trials at once, with one trial in each lane of a vector.
import random

pub const lanes = 32

// Where one trial's numbers are.
pub type TrialLane = Int where 0 <= it < lanes

// A number for each trial. It's one AVX-512 register, or two of AVX2's.
pub type Row = [u16; lanes]

// Each lane is an SFC16 generator (from PractRand), which needs only 16-bit sums and shifts.
pub type Dice { a: Row, b: Row, c: Row, counter: Row }

// A lane's numbers depend only on the seed and on its trial's number.
pub fn Dice.new(seed: Int, first_trial: Size) -> Dice {
  var dice = Dice { a: [0; lanes], b: [0; lanes], c: [0; lanes], counter: [0; lanes] }
  for k in 0..lanes {
    var stream = random.stream(seed, first_trial + k)
    bits = stream.next()
    dice.a[k] = u16.wrap(bits)
    dice.b[k] = u16.wrap(bits >> 16)
    dice.c[k] = u16.wrap(bits >> 32)
    dice.counter[k] = u16.wrap(bits >> 48)
  }

  dice
}

// Returns 16 random bits in each lane.
pub inline fn Dice.roll(edit self) -> Row {
  var rolls = [u16(0); lanes]
  for k in 0..lanes {
    rolls[k] = @a[k] +% @counter[k] +% @b[k]  // b is the last to be ready.
    @counter[k] = @counter[k] +% 1
    @a[k] = @b[k] ^ (@b[k] >> 5)
    @b[k] = @c[k] +% (@c[k] <<% 3)
    @c[k] = @c[k].rotate_left(6) +% rolls[k]
  }

  rolls
}

pub simd fn Dice.skip(edit self, rolls: Size) {
  var rolling = self  // A local copy stays in registers.
  for _ in 0..rolls { _ = rolling.roll() }
  self = rolling
}

// Returns dice whose lane k goes on from this lane of `sources[k]`. Any other lanes are of no use.
pub fn Dice.gather(sources: [Dice], lane: Size) -> Dice {
  require sources.size <= lanes, lane < lanes

  var dice = Dice { a: [0; lanes], b: [0; lanes], c: [0; lanes], counter: [0; lanes] }
  for k, source in sources {
    dice.a[k] = source.a[lane]
    dice.b[k] = source.b[lane]
    dice.c[k] = source.c[lane]
    dice.counter[k] = source.counter[lane]
  }

  dice
}

// Turns a roll into a number in 0..n, or 0 if n is 0. Each has its fair chance to within 1/65,536.
pub inline fn below(roll: u16, n: u16) -> u16 {
  claim result < n or result == n == 0

  u16((u32(roll) * u32(n)) >> 16)
}
