// Finds the cheapest way from the ball to an entrance, by Dijkstra's algorithm.
import ./network { Network }

// A mark is stale unless it's from the current round, so a short search costs little however large
// the network is.
data Mark { cost: Int = 0, previous: u32 = 0, round: u32 = 0 }

pub type Search { marks: List<Mark> = [], round: u32 = 0, queue: Heap<(Int, Int)> = Heap() }

pub fn Search.new() -> Search { Search {} }

// Returns the vertices along the way, with both ends. The network must have an entrance.
pub fn Search.way_from(edit self, start: Int, edit network: Network) -> List<Int> {
  @round += 1
  @marks.grow_to(network.vertex_count(), Mark {})
  @queue.clear()
  @reach(start, start, 0)
  loop {
    (cost, vertex) = @queue.pop((a, b) => a.0 < b.0) else panic("a cut can reach any entrance")
    if cost > @marks[vertex].cost { continue }
    if network.is_entrance(vertex) { return @way_to(vertex) }
    network.for_edges(vertex, (next, edge_cost) => @reach(next, vertex, cost + edge_cost))
  }
}

fn Search.reach(edit self, vertex: Int, previous: Int, cost: Int) {
  edit mark = @marks[vertex]
  if mark.round == @round and mark.cost <= cost { return }
  mark = Mark { cost, previous: u32(previous), round: @round }
  @queue.push((cost, vertex), (a, b) => a.0 < b.0)
}

fn Search.way_to(self, end: Int) -> List<Int> {
  var way: List<Int> = [end], vertex = end
  while Int(@marks[vertex].previous) != vertex {
    vertex = @marks[vertex].previous
    way.push(vertex)
  }

  way.reverse()
  way
}
