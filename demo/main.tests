import system { FakeLog, FakeStdout }

test "the demo groups the two pricing errors, and keeps the others apart" {
  var stdout = FakeStdout.new()
  with Console = edit stdout, Log = FakeLog.new() { main() }

  printed = stdout.out.utf8_lossy()
  expect printed.lines().first_items(4) == [
    "2 bundles deep    7a8771d09a9cf7a6  blames shop.cart.price_item",
    "50 bundles deep   7a8771d09a9cf7a6  blames shop.cart.price_item",
    "out of memory     fallback-d063a68  blames nobody",
    "out of threads    fallback-8adfb4c  blames nobody",
  ]

  expect printed.contains("> shop.cart.price_item    in key  owned by \"our code\"\n")
}
