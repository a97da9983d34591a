// Draws long chains of a few different frames, and checks that no arrangement of them is slow.
import random
import tasks

import blame { Frame }

import ./helpers { frame }

const different = 18
const piece_size = (1 << different) - 1

// Each analysis takes about 0.1 s, and far longer if the work grows with the square of its length.
const cpu_limit = 5s

data TooSlow { seed: Int }

// Random frames alone fold to almost nothing, so some pieces are made not to fold at all.
type Shape = unfoldable | cycle | scattered

fn draw_piece(edit rng: random.Rng) -> List<Int> {
  var order = List.filled_by(different, at => at)
  rng.shuffle(edit order)
  used = if rng.below(2) == 0 { different } else { 1 + rng.below(different) }
  match Shape.all[rng.below(Shape.all.size)] {
    :unfoldable => List.filled_by(piece_size, at => order[u64(at + 1).trailing_zeros()])
    :cycle => List.filled_by(piece_size, at => order[at % used])
    :scattered => List.filled_by(piece_size, _ => order[rng.below(used)])
  }
}

fn draw_chain(seed: Int) -> List<Frame> {
  var rng = random.new(u64(seed)), numbers = List<Int>()
  for _ in 0..3 { numbers += draw_piece(edit rng) }
  numbers.map(number => frame("f{number}"))
}

fn main() {
  for seed in 0..30 {
    chain = draw_chain(seed)
    limits = tasks.Limits { cpu: :total(cpu_limit) }
    _ = tasks.isolated(
      limits: limits,
      () => (
        blame.analyze(chain, []).key,
        blame.analyze(chain, [], key_depth: piece_size).key,
        blame.analyze_overflow(chain, []).report.key,
      ),
    ) catch tasks.StopReport(_) {
      fail TooSlow { seed }
    }
  }
}
