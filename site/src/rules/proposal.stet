// What Regroup and Shorten jumps have in common. Each searches for an order of the design's jobs,
// and has it checked here before it's proposed.
import ./clip { Clip }
import ./design { Design }
import ./footprint { Footprint, footprint_of }
import ./overlap { any_touch, touch }
import ./stitch { Point }
import ./thread { Thread }

// `order` gives the position that each of the design's clips used to have.
pub data Proposal { design: Design, order: List<Int> }

// No two clips whose shapes overlap have changed places.
pub spec fn keeps_layers(clips: [Clip], order: [Int]) -> Bool {
  every later in 0..order.size {
    every earlier in 0..later {
      if 0 <= order[later] < order[earlier] < clips.size {
        not any_touch(
          footprint_of(clips[order[later]].shape, clips),
          footprint_of(clips[order[earlier]].shape, clips),
        )
      }
    }
  }
}

// A clip's thread and ends, and the positions of the earlier clips that have to be sewn before it.
pub data Job { thread: Thread, first: Point, last: Point, beneath: List<Int> }

pub fn jobs_for(design: Design) -> List<Job> {
  spec clips = design.clips
  claim result.size == clips.size
  claim every upper in 0..clips.size {
    every lower in 0..upper {
      result[upper].beneath.has(lower) == any_touch(
        footprint_of(clips[lower].shape, clips),
        footprint_of(clips[upper].shape, clips),
      )
    }
  }

  (shapes, places) = design.shapes()
  overlaps = Overlaps.among(shapes.map(shape => Footprint.of(shape, design.clips)))
  List.filled_by(places.size, at => Job {
    thread: design.clips[at].thread,
    first: design.clips[at].first_point(),
    last: design.clips[at].last_point(),
    beneath: List.filled_by(at, it => it).filter(it => overlaps.has(places[it], places[at])),
  })
}

// For each shape, whether it overlaps each of those before it.
data Overlaps { rows: List<List<Bool>> }

fn Overlaps.among(shapes: [Footprint]) -> Overlaps {
  claim result.rows.size == shapes.size
  claim every a in 0..shapes.size {
    every b in 0..shapes.size {
      result.has(a, b) == any_touch(shapes[a].stitches, shapes[b].stitches)
    }
  }

  prove every shape in shapes { touch(shape.stitches[0], shape.stitches[0]) }
  Overlaps {
    rows: List.filled_by(shapes.size, at => shapes[..at].map(it => it.overlaps(shapes[at]))),
  }
}

fn Overlaps.has(self, a: Int, b: Int) -> Bool { a == b or @rows[max(a, b)][min(a, b)] }

// Whether the order has each job once, and none before a job that's beneath it.
pub fn is_allowed(order: [Int], jobs: [Job]) -> Bool {
  claim if result { is_permutation(order, range_list(0, jobs.size)) }
  claim if result {
    every at in order { 0 <= at < jobs.size }
  }

  claim if result {
    every later in 0..order.size {
      every earlier in 0..later { not jobs[order[earlier]].beneath.has(order[later]) }
    }
  }

  order.sorted() == List.filled_by(jobs.size, at => at)
    and order.size.all_below(
      later => later.all_below(earlier => not jobs[order[earlier]].beneath.has(order[later]))
    )
}
