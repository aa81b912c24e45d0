// Finds which entries and findings join two books, so that an administrator knows where to look.
import graph { Graph }
import ./marks { Mark }

// Given each link's marks, returns the positions of the fewest that lead from one mark to the
// other, in that order. Returns none if nothing does.
pub fn shortest(links: [List<Mark>], from: Mark, to: Mark) -> List<Int>? {
  if from == to { return List<Int>() }

  // Each link is a node, and then each mark is one, so a mark that many links share costs little.
  var neighbors = List.filled(links.size, List<Int>()), mark_nodes = Map<Mark, Int>()
  for at, own in links {
    for mark in own {
      node = mark_nodes.get_or_insert(mark, neighbors.size)
      if node == neighbors.size { neighbors.push([]) }
      neighbors[at].push(node)
      neighbors[node].push(at)
    }
  }

  (start, goal) = (try mark_nodes.get(from), try mark_nodes.get(to))
  path = try Graph.of_lists(neighbors).shortest_path(start, node => node == goal)
  path.filter(node => node < links.size)
}

expect shortest([["c", "d"], ["a", "b"], ["b", "c"], ["a", "c"]], "a", "d") is some([3, 0])
expect shortest([["a"], ["b"]], "a", "b") is none
expect shortest([], "a", "a") is some([])
