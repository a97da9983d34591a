// Divides an overflow's chain into its three parts. Its first third, rounded down, is the *top*, as
// many frames at its end are the *bottom*, and the rest is the *middle*.

pub spec fn middle_start(size: Int) -> Int { size / 3 }

pub spec fn bottom_start(size: Int) -> Int { size - size / 3 }

pub fn find_middle_start(size: Size) -> Size {
  claim result == middle_start(size)

  size / 3
}

pub fn find_bottom_start(size: Size) -> Size {
  claim result == bottom_start(size)

  size - find_middle_start(size)
}
