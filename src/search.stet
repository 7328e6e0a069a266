// Finds the cheapest way from the ball to an entrance, by Dijkstra's algorithm.
import ./network { Network, diagonal_cut_cost, straight_cut_cost }

// A mark is stale unless it's from the current round, so a short search costs little however large
// the network is.
data Mark { cost: Int = 0, previous: u32 = 0, round: u32 = 0 }

pub type Search { marks: List<Mark> = [], round: u32 = 0, frontier: Frontier = Frontier {} }

pub fn Search.new() -> Search { Search {} }

// The vertices have both ends. `effort` counts those that the search went through to find them.
pub data Way { vertices: List<Int>, effort: Int }

pub fn Way.entrance(self) -> Int { @vertices[@vertices.size - 1] }

// The network must have an entrance. If there's a goal, no other entrance will do. A way that minds
// the grain keeps off it as far as it can without cutting more.
pub fn Search.way_from(
  edit self,
  start: Int,
  edit network: Network,
  goal: Int? = none,
  minds_grain: Bool = false,
) -> Way {
  @begin(start, network)
  var effort = 0
  loop {
    entry = @next()
    effort += 1
    if network.is_entrance(entry.vertex) and (goal is none or goal == entry.vertex) {
      return Way { vertices: @vertices_to(entry.vertex), effort }
    }

    if minds_grain {
      network.for_edges_with_grain(entry.vertex, (next, cost) => @reach(next, entry, cost))
    } else {
      network.for_edges(entry.vertex, (next, cost) => @reach(next, entry, cost))
    }
  }
}

fn Search.begin(edit self, start: Int, network: Network) {
  @round += 1
  @marks.grow_to(network.vertex_count(), Mark {})
  @frontier.clear()
  @reach(start, Entry { cost: 0, vertex: start }, 0)
}

inline fn Search.next(edit self) -> Entry {
  loop {
    entry = @frontier.pop() else panic("a cut can reach any entrance")
    if entry.cost <= @marks[entry.vertex].cost { return entry }
  }
}

inline fn Search.reach(edit self, vertex: Int, from: Entry, edge_cost: Int) {
  cost = from.cost + edge_cost
  edit mark = @marks[vertex]
  if mark.round == @round and mark.cost <= cost { return }
  mark = Mark { cost, previous: u32(from.vertex), round: @round }
  @frontier.push(Entry { cost, vertex }, edge_cost)
}

fn Search.vertices_to(self, end: Int) -> List<Int> {
  var way: List<Int> = [end], vertex = end
  while Int(@marks[vertex].previous) != vertex {
    vertex = @marks[vertex].previous
    way.push(vertex)
  }

  way.reverse()
  way
}

data Entry { cost: Int, vertex: Int }

// A priority queue. Vertices leave it in order of cost, so those that are reached by edges of one
// cost arrive in order too. Most edges are cuts, which can therefore skip the heap.
type Frontier {
  straight_cuts: Deque<Entry> = Deque(),
  diagonal_cuts: Deque<Entry> = Deque(),
  others: Heap<Entry> = Heap(),
}

fn Frontier.clear(edit self) {
  @straight_cuts.clear()
  @diagonal_cuts.clear()
  @others.clear()
}

inline fn Frontier.push(edit self, entry: Entry, edge_cost: Int) {
  if edge_cost == straight_cut_cost {
    @straight_cuts.push_back(entry)
  } else if edge_cost == diagonal_cut_cost {
    @diagonal_cuts.push_back(entry)
  } else {
    @others.push(entry, (a, b) => a.cost < b.cost)
  }
}

fn Frontier.pop(edit self) -> Entry? {
  straight = @straight_cuts.first()?.cost else Int.max_value()
  diagonal = @diagonal_cuts.first()?.cost else Int.max_value()
  if @others.peek() is some(other) and other.cost <= min(straight, diagonal) {
    return @others.pop((a, b) => a.cost < b.cost)
  }

  if straight <= diagonal { @straight_cuts.pop_front() } else { @diagonal_cuts.pop_front() }
}
