// Ranks pairs of characters by how easily they're confused.
import ./ink { Ink, max_height }

pub data Pair {
  first: Char,
  second: Char,
  percent: Int,     // How much of their ink they share, when one may be nudged by a dot.
  dots_apart: Int,  // How many dots differ, with no nudge.
}

// The `limit` most alike pairs, with the most alike first. It leaves out those that share no ink,
// and those that are identical, which are all reported apart from any ranking.
pub fn most_alike(glyphs: [(Char, Ink)], limit: Size) -> List<Pair> {
  samples = glyphs.map(((c, ink)) => Sample.of(c, ink))
  var best = List<Pair>()
  for index, first in samples {
    for second in samples[index + 1..] {
      pair = compare(first, second)
      if pair.percent == 0 or pair.dots_apart == 0 { continue }
      place = best.partition_point(other => rank(other) <= rank(pair))
      if place < limit {
        best.insert(place, pair)
        best.truncate(limit)
      }
    }
  }

  best
}

fn rank(pair: Pair) -> (Int, Int) { (-pair.percent, pair.dots_apart) }

// A glyph with a blank margin all around, so that a nudge loses no ink. Rows `top..bottom` hold it.
data Sample { character: Char, rows: [u64; max_height + 2], dots: Int, top: Int, bottom: Int }

fn Sample.of(character: Char, ink: Ink) -> Sample {
  var rows: [u64; max_height + 2] = [0; max_height + 2]
  for y, row in ink.rows { rows[y + 1] = u64(row) << 1 }

  Sample {
    character,
    rows,
    dots: rows.sum(row => row.count_ones()),
    top: rows.find_where(row => row != 0) else 1,
    bottom: (rows.find_last_where(row => row != 0) else 0) + 1,
  }
}

// Without the nudge, an l and a 1 whose stems are in neighboring columns would share almost
// nothing.
fn compare(first: Sample, second: Sample) -> Pair {
  var most_shared = 0, shared_in_place = 0
  for down in -1..=1 {
    var left = 0, middle = 0, right = 0
    for y in first.top..first.bottom {
      (row, other) = (first.rows[y], second.rows[y + down])
      left += (row & (other >> 1)).count_ones()
      middle += (row & other).count_ones()
      right += (row & (other <<% 1)).count_ones()
    }

    if down == 0 { shared_in_place = middle }
    most_shared = max(max(most_shared, middle), max(left, right))
  }

  total = first.dots + second.dots
  Pair {
    first: first.character,
    second: second.character,
    percent: if total == 0 { 100 } else { 100 * most_shared / (total - most_shared) },
    dots_apart: total - 2 * shared_in_place,
  }
}
