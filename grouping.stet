// Turns frames into a grouping key. Users store keys, so a change to what's hashed here would split
// every group that they have.

import codec
import sha256 { Sha256 }

import ./fold { fold }
import ./identity { identity }
import ./rules { Frame }

// A hash in hex, and the positions of the frames that went into it, in order.
pub data Digest { hex: Text, frames: List<Size> }

// Hashes the frames at these positions, with their repeats folded.
pub fn digest(chain: [Frame], positions: [Size], noise_fields: [Text]) -> Digest {
  proved require every at in positions { at < chain.size }
  claim every at in result.frames { positions.has(at) }

  // Folding from the bottom up keeps the copies that are nearest the error.
  upward = positions.reversed()
  identities = upward.map(at => identity(chain[at], noise_fields))

  var hash = Sha256.new(), frames = List<Size>()
  for kept in reverse fold(identities) {
    hash.add(identities[kept])
    frames.push(upward[kept])
  }

  Digest { hex: codec.hex(hash.digest()), frames }
}
