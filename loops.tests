import ./helpers { calls }
import ./identity { find_key_fields }

fn loop_in(functions: Str) -> List<Size> {
  chain = calls(functions)
  frames = chain.map(frame => find_key_fields(frame, []))
  find_lowest_copies(frames, find_loop_copies(frames))
}

test loop_in {
  ""                        => []
  "a"                       => []
  "a a"                     => []
  "a a a"                   => [1]
  "a b a b a b"             => [2, 3]
  // A third is rounded down, so the middle has what's left over.
  "a a a a a"               => [3]
  "a b a b a b a b"         => [4, 5]
  // A loop frame has to be in the top and in the bottom.
  "main a a"                => []
  "a a log"                 => []
  "main a a b a a b a"      => [5]
  // Half of the middle isn't enough.
  "w a w b w c"             => []
  "w a w b w c w"           => [4]
  "w a b w c d w e f"       => []
  // An opening cycle needs two whole turns, and has to reach the bottom's first frame.
  "a b a"                   => []
  "a b a b"                 => [1, 2]
  "a b a b a log"           => [2, 3]
  "a b a b log put"         => []
  // A turn of five reaches the bottom too, but only the turn of six comes twice.
  "a a a a b a a a a a b a" => [4, 7]
  // The cycle is the loop only where the frames of all three parts leave a gap in the middle.
  "a b a a a b a a"         => [4, 5]
  "a a a b a a a a a b a a" => [7]
}
