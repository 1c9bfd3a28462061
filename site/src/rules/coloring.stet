// Colors a graph's nodes so that neighbors differ, with few colors. The fewest is too costly to
// find in general, so this uses Brélaz's rule: the node that has the fewest choices left goes next.

// `links[a][b]` says whether nodes a and b are neighbors. The colors are numbered from 0.
pub fn color(links: [List<Bool>]) -> List<Size> {
  proved require links.all(row => row.size == links.size)
  claim result.size == links.size
  claim every a in 0..links.size {
    every b in 0..links.size {
      a == b or not (links[a][b] and links[b][a]) or result[a] != result[b]
    }
  }

  var colors: List<Size?> = List.filled(links.size, none)
  while most_hemmed_in(links, colors) is some(node) {
    invariant every a in 0..links.size {
      every b in 0..links.size {
        a == b or not (links[a][b] and links[b][a]) or colors[a] is none or colors[a] != colors[b]
      }
    }

    taken = colors_around(links[node], colors)
    var free: Size = 0
    while taken.has(free) { free += 1 }
    colors[node] = free
  }

  colors.map(found => found else panic("the loop colors every node"))
}

fn colors_around(neighbors: [Bool], colors: [Size?]) -> Set<Size> {
  claim every node, found in colors {
    if node < neighbors.size and neighbors[node] and found is some(used) { result.has(used) }
  }

  var taken = Set<Size>()
  for node, found in colors {
    if neighbors[node] and found is some(used) { taken.add(used) }
  }

  taken
}

// The uncolored node whose neighbors have the most colors. A tie goes to the one with the most
// neighbors.
fn most_hemmed_in(links: [List<Bool>], colors: [Size?]) -> Size? {
  List
    .filled_by(colors.size, node => Size(node))
    .filter(node => colors[node] is none)
    .max_by(
      node => (colors_around(links[node], colors).size, links[node].count(is_linked => is_linked))
    )
}
