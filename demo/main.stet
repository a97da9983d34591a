// Groups four errors from a web shop, and explains what happened to each frame of the first.
import blame { Frame, Report, Rule }

const rules: List<Rule> = [
  Rule { name: "our code", frame: [:like("module", "shop.*")], mark: :owned },
  Rule { name: "plumbing", frame: [:like("module", "runtime.*")], mark: :ignored },
  Rule {
    name: "a request starts",
    frame: [:equals("function", "dispatch")],
    frame_above: [:equals("module", "web.server")],
    mark: :boundary,
  },
  Rule {
    name: "inside the driver",
    frame: [:equals("module", "db.driver"), :equals("function", "query")],
    target: :all_below,
    mark: :ignored,
  },
]

const noise_fields: List<Text> = ["line"]

fn frame(module: Str, function: Str, line: Int) -> Frame {
  Map.of_pairs([("module", module), ("function", function), ("line", "{line}")])
}

fn request() -> List<Frame> {
  [
    frame("shop.app", "main", 9),
    frame("web.server", "run", 70),
    frame("web.router", "dispatch", 31),
  ]
}

// A query fails while pricing a cart whose bundles are nested this deep.
fn pricing_error(depth: Int) -> List<Frame> {
  var chain = request()
  for level in 0..depth {
    chain.push(frame("shop.cart", "price_bundle", 40 + level))
    chain.push(frame("runtime.list", "map", 12))
    chain.push(frame("shop.cart", "price_item", 55))
  }

  chain + [frame("db.driver", "query", 210), frame("db.socket", "read", 88)]
}

fn title(frame: Frame) -> Text { "{frame["module"]}.{frame["function"]}" }

fn summarize(name: Str, chain: [Frame]) {
  report = blame.analyze(chain, rules, noise_fields)
  culprit = report.culprit.map(at => title(chain[at])) else "nobody"
  Console.print("{name.pad_end(18)}{report.key.first_bytes(16)}  blames {culprit}")
}

fn explain(chain: [Frame], report: Report) {
  for at, frame in chain {
    in_key = if report.key_frames.has(at) { "in key" } else { "" }
    reason = match report.marks[at] {
      some(marking) => "{marking.mark.name} by \"{rules[marking.rule].name}\""
      none => "unmarked"
    }

    pointer = if report.culprit == at { "> " } else { "  " }
    Console.print("{pointer}{title(frame).pad_end(24)}{in_key.pad_end(8)}{reason}")
  }
}

fn main() {
  summarize("2 bundles deep", pricing_error(2))
  summarize("50 bundles deep", pricing_error(50))
  summarize("out of memory", request() + [frame("runtime.heap", "grow", 5)])
  summarize("out of threads", request() + [frame("runtime.thread", "start", 17)])
  Console.print("")

  chain = pricing_error(2)
  explain(chain, blame.analyze(chain, rules, noise_fields))
}
