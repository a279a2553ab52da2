// The best place that a node has held under each root. While a tree first forms, a node passes
// through about as many roots as its address has branches, so a Map would outweigh all else it
// keeps.
import ./address { NodeId }
import ./ticks { Tick }

pub data Rank { beat: Tick, depth: Size }

data Entry { root: NodeId, rank: Rank }

pub type Ranks { entries: List<Entry> = [] }
  // The best root comes last, since that's where new ones are mostly added.
  claim every later in 0..@entries.size {
    every earlier in 0..later { @entries[earlier].root > @entries[later].root }
  }

pub fn Ranks.new() -> Ranks { Ranks {} }

pub fn Ranks.get(self, root: NodeId) -> Rank? {
  claim every entry in @entries {
    if entry.root == root { result == entry.rank }
  }

  claim result is none or any entry in @entries { entry.root == root }

  entry = try @entries.get(@place_of(root))
  if entry.root == root { entry.rank } else { none }
}

pub fn Ranks.put(edit self, root: NodeId, rank: Rank) {
  claim @get(root) == rank
  claim every other: NodeId { other == root or @get(other) == (old self).get(other) }

  at = @place_of(root)
  if @entries.get(at)?.root == root {
    @entries[at].rank = rank
  } else {
    @entries.insert(at, Entry { root, rank })
  }
}

fn Ranks.place_of(self, root: NodeId) -> Size {
  claim result <= @entries.size
  claim every at in 0..@entries.size { (at < result) == (@entries[at].root > root) }

  @entries.partition_point(entry => entry.root > root)
}
