test "a nudged stem ranks with the look-alikes, and twins and strangers aren't ranked" {
  glyphs = [
    ('l', Ink.from_rows([".#", ".#", ".#", ".#"])),
    ('I', Ink.from_rows([".#", ".#", ".#", ".#"])),
    ('1', Ink.from_rows(["..#", ".##", "..#", "..#"])),
    (' ', Ink {}),
  ]
  expect most_alike(glyphs, 9) == [
    Pair { first: 'l', second: '1', percent: 80, dots_apart: 7 },
    Pair { first: 'I', second: '1', percent: 80, dots_apart: 7 },
  ]
}

type Spot = Int where 0 <= it <= 3

fn plain_pair(first: Char, a: Set<(Int, Int)>, second: Char, b: Set<(Int, Int)>) -> Pair {
  var percent = 0
  for across in -1..=1 {
    for down in -1..=1 {
      nudged = Set.of(b.map(((x, y)) => (x + across, y + down)))
      either = a.union(nudged).size
      if either > 0 {
        percent = max(percent, 100 * a.intersection(nudged).size / either)
      }
    }
  }

  Pair { first, second, percent, dots_apart: a.difference(b).size + b.difference(a).size }
}

test "the ranking matches a plain one, at both corners of the largest cell" (
  drawings: [List<(Spot, Spot)>; 5],
  limit: Spot,
  is_far: Bool,
) {
  (left, top) = if is_far { (28, 60) } else { (0, 0) }
  sets = drawings.map(dots => Set.of(dots.map(((x, y)) => (left + x, top + y))))
  names = ['a', 'b', 'c', 'd', 'e']
  var glyphs = List<(Char, Ink)>(), pairs = List<Pair>()
  for i, dots in sets {
    var ink = Ink {}
    for (x, y) in dots { ink.rows[y] |= u32(1) << x }
    glyphs.push((names[i], ink))
    for j in i + 1..5 { pairs.push(plain_pair(names[i], dots, names[j], sets[j])) }
  }

  pairs.retain(pair => pair.percent > 0 and pair.dots_apart > 0)
  pairs.sort_by(pair => (-pair.percent, pair.dots_apart))
  expect most_alike(glyphs, 3 * limit) == pairs.first_items(3 * limit)
}
