// Lines of text in the order of their keys. It's a balanced tree whose copies share their nodes, so
// it's quick to copy, change or read the start of, however large it is. shared_state copies it for
// every change, which rules out a SortedMap, and its own tables have no order.
import ./naming { Name }

pub data Entry { key: Name, line: Text }

pub type Directory { root: Tree = :empty }
  claim is_ascending(@root.entries())

type Tree = empty | node(Frozen<Node>)

type Node { left: Tree, entry: Frozen<Entry>, right: Tree, size: Size }
  claim @size == @left.entries().size + 1 + @right.entries().size

spec fn Tree.entries(self) -> [Entry] {
  :node(node) = self else return []
  node.left.entries() + [node.entry.value] + node.right.entries()
}

pub spec fn Directory.entries(self) -> [Entry] {
  opaque

  @root.entries()
}

pub spec fn is_ascending(entries: [Entry]) -> Bool {
  every later in 0..entries.size {
    every earlier in 0..later { entries[earlier].key < entries[later].key }
  }
}

pub fn Directory.new() -> Directory {
  claim result.entries().is_empty()

  Directory {}
}

pub fn Directory.size(self) -> Size {
  claim result == @entries().size

  @root.size()
}

// Adds or replaces the line for this key, or with none, removes it.
pub fn Directory.set(edit self, key: Name, take line: Text?) {
  claim every entry: Entry {
    @entries().has(entry)
      == if entry.key == key { entry.line == old line } else { (old self).entries().has(entry) }
  }

  @root = if take line is some(text) {
    @root.adding(Frozen.of(Entry { key, line: text }))
  } else {
    @root.removing(key)
  }
}

pub fn Directory.first_lines(self, count: Size) -> List<Str> {
  claim result.size == min(count, @entries().size)
  claim every at, line in result { line == @entries()[at].line }

  var lines = List<Str>()
  @root.add_lines(edit lines, count)
  lines
}

fn Tree.size(self) -> Size {
  claim result == @entries().size

  if self is :node(node) { node.size } else { 0 }
}

// Adds its lines to the list, until that has `count`.
fn Tree.add_lines(self, edit lines: List<Str>, count: Size) {
  from self

  proved require lines.size <= count
  claim lines.size == min(count, old lines.size + @entries().size)
  claim every at, line in lines {
    line == if at < old lines.size { (old lines)[at] } else { @entries()[at - old lines.size].line }
  }

  :node(node) = self else return
  node.left.add_lines(edit lines, count)
  if lines.size >= count { return }
  lines.push(node.entry.line)
  node.right.add_lines(edit lines, count)
}

fn Tree.adding(self, entry: Frozen<Entry>) -> Tree {
  proved require is_ascending(@entries())
  claim is_ascending(result.entries())
  claim every each: Entry {
    result.entries().has(each)
      == if each.key == entry.key { each == entry.value } else { @entries().has(each) }
  }

  :node(node) = self else return joined(:empty, entry, :empty)
  if entry.key < node.entry.key {
    return balanced(node.left.adding(entry), node.entry, node.right)
  }

  if entry.key > node.entry.key {
    return balanced(node.left, node.entry, node.right.adding(entry))
  }

  joined(node.left, entry, node.right)
}

fn Tree.removing(self, key: Name) -> Tree {
  proved require is_ascending(@entries())
  claim is_ascending(result.entries())
  claim every each: Entry {
    result.entries().has(each) == (each.key != key and @entries().has(each))
  }

  :node(node) = self else return :empty
  if key < node.entry.key {
    return balanced(node.left.removing(key), node.entry, node.right)
  }

  if key > node.entry.key {
    return balanced(node.left, node.entry, node.right.removing(key))
  }

  (next, rest) = node.right.split_first() else return node.left
  balanced(node.left, next, rest)
}

// Returns the first entry, and a tree of the others.
fn Tree.split_first(self) -> (Frozen<Entry>, Tree)? {
  claim @entries()
    == if result is some((first, rest)) { [first.value] + rest.entries() } else { [] }

  :node(node) = self else return none
  (first, rest) = node.left.split_first() else return (node.entry, node.right)
  (first, balanced(rest, node.entry, node.right))
}

fn joined(left: Tree, entry: Frozen<Entry>, right: Tree) -> Tree {
  claim result.entries() == left.entries() + [entry.value] + right.entries()

  :node(Frozen.of(Node { left, entry, right, size: left.size() + 1 + right.size() }))
}

fn Tree.weight(self) -> Int { @size() + 1 }

// Joins two sides that were in balance before one of them gained or lost an entry, and rotates them
// so that neither has over three times the other's weight. The 3 and the 2 are the only whole
// numbers that work (Hirai and Yamamoto, "Balancing weight-balanced trees").
fn balanced(left: Tree, entry: Frozen<Entry>, right: Tree) -> Tree {
  claim result.entries() == left.entries() + [entry.value] + right.entries()

  if right.weight() > 3 * left.weight() and right is :node(heavy) {
    if heavy.left.weight() >= 2 * heavy.right.weight() and heavy.left is :node(inner) {
      return joined(
        joined(left, entry, inner.left),
        inner.entry,
        joined(inner.right, heavy.entry, heavy.right),
      )
    }

    return joined(joined(left, entry, heavy.left), heavy.entry, heavy.right)
  }

  if left.weight() > 3 * right.weight() and left is :node(heavy) {
    if heavy.right.weight() >= 2 * heavy.left.weight() and heavy.right is :node(inner) {
      return joined(
        joined(heavy.left, heavy.entry, inner.left),
        inner.entry,
        joined(inner.right, entry, right),
      )
    }

    return joined(heavy.left, heavy.entry, joined(heavy.right, entry, right))
  }

  joined(left, entry, right)
}
