// The patterns that the keeper combs into the sand.
import json { Json }
import ./mark { Mark }
import ./spot { Spot }

pub const rake_radius = 51

// The rake has to go this far before it marks the sand, which smooths out a shaky hand.
const shortest_pull = 16

pub data Stroke { spots: List<Spot> }
pub Stroke is Json

pub fn Stroke.pull(edit self, to: Spot) {
  if not (@spots.last() is some(last) and last.is_within(shortest_pull, to)) { @spots.push(to) }
}

pub fn Stroke.marks(self) -> List<Mark> {
  List.filled_by(max(@spots.size - 1, 0), i => mark_between(@spots[i], @spots[i + 1]))
}

pub fn mark_between(from: Spot, to: Spot) -> Mark {
  Mark { from, to, radius: rake_radius, depth: 70, texture: :combed }
}

pub fn marks_of(strokes: [Stroke]) -> List<Mark> { strokes.flat_map(it => it.marks()) }
