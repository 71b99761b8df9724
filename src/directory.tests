import random

fn Tree.is_balanced(self) -> Bool {
  :node(node) = self else return true
  (left, right) = (node.left.weight(), node.right.weight())
  left <= 3 * right and right <= 3 * left and node.left.is_balanced() and node.right.is_balanced()
}

test "a directory agrees with a plain map, and stays balanced" (seed: u32) {
  var rng = random.new(seed), directory = Directory(), model = Map<Name, Text>()
  for step in 0..300 {
    key = Name("{rng.below(60)}")

    // It grows at first, and then shrinks.
    if rng.below(300) < step {
      directory.set(key, none)
      _ = model.swap_remove(key)
    } else {
      directory.set(key, "{key} at {step}")
      model[key] = "{key} at {step}"
    }

    count = rng.below(50)
    lines = model.keys().sorted().first_items(count).map(each => model[each])
    expect directory.first_lines(count).join("\n") == lines.join("\n")
    expect directory.size() == model.size and directory.root.is_balanced()
  }
}

test "keys that come or go in order don't make it lopsided" {
  rising = List.filled_by(500, number => Name(number.zero_pad(3)))
  inward = List.filled_by(500, at => rising[if at % 2 == 0 { at / 2 } else { 499 - at / 2 }])
  var directory = Directory()
  for line in [some(Text("here")), none] {
    for key in each(rising, rising.reversed(), inward) {
      directory.set(key, line)
      expect directory.root.is_balanced()
    }
  }

  expect directory.size() == 0
}
