// A clip is a stretch of one shape's stitches, sewn in one thread. Like a clip of film, it only
// refers to its source, so a shape can be stitched afresh without losing its cuts.
import ./cuts { are_cuts, cuts_at }
import ./shape { Shape }
import ./sight { Strand }
import ./skip { SkipLength, a_part_keeps_its_points, squared_gap }
import ./stitch { Point, Stitch, is_one_thread, shortcut }
import ./thread { Thread }

part proofs/clip

// The needle points of a clip that stay, when its stitches that are shorter than `under` are
// skipped.
pub type Skipping {
  shape: Frozen<Shape>,
  start: Int,
  end: Int,
  under: SkipLength,
  points: List<Int>,
}
  claim @shape.skipper(@under).may_stay(@points, @start, @end)
  // So which points stay doesn't depend on the edits that led here.
  claim @shape.skipper(@under).are_cheapest(@points, @start, @end)

// `start` and `end` count all of the shape's stitches, so skipping some never moves a cut.
pub data Clip {
  key id: Int,
  name: Text,
  thread: Thread,
  shape: Frozen<Shape>,
  start: Int,
  end: Int,
  is_reversed: Bool = false,
  // Shortening jumps never reverses it, though the designer may.
  keeps_direction: Bool = false,
  skipping: Frozen<Skipping>? = none,
} where 0 <= start < end <= shape.stitches.size and is_for(skipping, shape, start, end)

fn is_for(skipping: Frozen<Skipping>?, shape: Frozen<Shape>, start: Int, end: Int) -> Bool {
  own = skipping else return true
  own.shape == shape and own.start == start and own.end == end
}

pub fn Clip.whole(name: Str, thread: Thread, take shape: Shape) -> Clip {
  (id, end) = (shape.id, shape.stitches.size)
  Clip { id, name, thread, shape: Frozen.of(shape), start: 0, end }
}

pub fn Clip.skip_under(self) -> SkipLength? { @skipping?.under }

pub fn Clip.with_skip_under(self, skip_under: SkipLength?) -> Clip {
  claim identical(result, Clip { ..self, skipping: result.skipping })
    and result.skip_under() == skip_under

  under = skip_under else return Clip { ..self, skipping: none }
  points = @shape.skipper(under).staying_points(@start, @end)
  Clip {
    ..self,
    skipping: Frozen.of(Skipping { shape: @shape, start: @start, end: @end, under, points }),
  }
}

// A clip like this one, that sews another stretch.
fn Clip.with_stretch(self, shape: Frozen<Shape>, start: Int, end: Int) -> Clip {
  require 0 <= start < end <= shape.stitches.size
  claim identical(result, Clip { ..self, shape, start, end, skipping: result.skipping })
  claim result.skip_under() == @skip_under()

  Clip { ..self, shape, start, end, skipping: none }.with_skip_under(@skip_under())
}

pub fn Clip.size(self) -> Int {
  if @skipping is some(skipping) { skipping.points.size - 1 } else { @end - @start }
}

// The stitch that's sewn when `at` others of the clip have been.
pub fn Clip.stitch(self, at: Int) -> Stitch {
  require 0 <= at < @size()

  if @is_reversed { @forward_stitch(@size() - 1 - at).flipped() } else { @forward_stitch(at) }
}

fn Clip.forward_stitch(self, at: Int) -> Stitch {
  skipping = @skipping else return @shape.stitches[@start + at]
  shortcut(@shape.stitches, skipping.points[at], skipping.points[at + 1])
}

// The stitches that go past a point that's left out, in the direction that the shape was drawn.
pub fn Clip.shortcuts(self) -> List<Stitch> {
  claim every at in 0..@size() {
    stitch = if @is_reversed { @stitch(at).flipped() } else { @stitch(at) }
    result.has(stitch) or @shape.stitches.has(stitch)
  }

  if @skipping is none { return [] }
  var shortcuts = List<Stitch>()
  for at in 0..@size() {
    invariant every done in 0..at {
      shortcuts.has(@forward_stitch(done)) or @shape.stitches.has(@forward_stitch(done))
    }

    if @place(at + 1) > @place(at) + 1 { shortcuts.push(@forward_stitch(at)) }
  }

  shortcuts
}

pub fn Clip.first_point(self) -> Point { @stitch(0).from }
pub fn Clip.last_point(self) -> Point { @stitch(@size() - 1).to }

// The stitches in the order that they're sewn.
pub fn Clip.stitches(self) -> List<Stitch> {
  claim result.size == @size() and every at in 0..@size() { result[at] == @stitch(at) }
  claim every stitch in result { stitch.fits(@shape.max_length) }

  // So a clip has no jump in it that the page doesn't show, whichever way it's sewn.
  claim is_one_thread(result)

  List.filled_by(@size(), at => @stitch(at))
}

pub fn Clip.strands(self) -> List<Strand> {
  claim result.size == @size() and every at, strand in result {
    strand.stitch == @stitch(at)
      and strand.thread == @thread
      and strand.is_dense == (@shape.drawing.style is :satin(_) | :fill(_))
  }

  is_dense = @shape.drawing.style is not :running
  @stitches().map(stitch => Strand { stitch, thread: @thread, is_dense })
}

// Each stitch in order, with the thread that it's sewn in.
pub spec fn Clip.sewn(self) -> [(Stitch, Thread)] { @stitches().map(stitch => (stitch, @thread)) }

// Whether the needle goes through the fabric at this point.
pub spec fn Clip.pierces(self, point: Point) -> Bool {
  any at in 0..@size() { @stitch(at).from == point or @stitch(at).to == point }
}

// The same stitches in the same thread, last to first.
pub fn Clip.reversed(self) -> Clip {
  claim identical(result, Clip { ..self, is_reversed: result.is_reversed })
  claim result.size() == @size()
  claim every at in 0..@size() { result.stitch(at) == @stitch(@size() - 1 - at).flipped() }
  claim every point: Point { result.pierces(point) == @pierces(point) }

  Clip { ..self, is_reversed: not @is_reversed }
}

// The first `count` stitches, and the rest.
pub fn Clip.split(self, count: Int) -> (Clip, Clip) {
  require 0 < count < @size()
  claim result.0.size() == count and result.0.stitches() + result.1.stitches() == @stitches()
  claim result.0.thread == @thread and result.1.thread == @thread
  claim result.0.keeps_direction == @keeps_direction
    and result.1.keeps_direction == @keeps_direction
  claim every point: Point {
    @pierces(point) == (result.0.pierces(point) or result.1.pierces(point))
  }

  along = if @is_reversed { @size() - count } else { count }
  cut = @place(along)
  (early, late) = (@with_stretch(@shape, @start, cut), @with_stretch(@shape, cut, @end))
  proof part_sews_the_same(self, early, 0, along)
  proof part_sews_the_same(self, late, along, @size())
  if @is_reversed { (late, early) } else { (early, late) }
}

// Which of the shape's needle points is `at` of the clip's stitches past `start`.
fn Clip.place(self, at: Int) -> Int {
  if @skipping is some(skipping) { skipping.points[at] } else { @start + at }
}

spec fn Clip.pierces_within(self, reach: Int, point: Point) -> Bool {
  any near: Point { @pierces(near) and squared_gap(near, point) <= reach * reach }
}

// The harms that skipping must never do: lose a clip or move its ends, put the needle somewhere
// new, or flatten a detail.
pub proof fn skipping_only_leaves_out_points(clip: Clip, under: SkipLength) {
  require clip.skip_under() == under

  spec all = Clip { ..clip, skipping: none }
  claim clip.size() > 0
    and clip.first_point() == all.first_point()
    and clip.last_point() == all.last_point()
  claim every point: Point {
    if clip.pierces(point) { all.pierces(point) }
  }

  claim every point: Point {
    if all.pierces(point) { clip.pierces_within(2 * under, point) }
  }

  prove every at in clip.start..clip.end {
    all.pierces(clip.shape.stitches[at].from) and all.pierces(clip.shape.stitches[at].to)
  } by {
    sewn = all.stitch(if clip.is_reversed { clip.end - 1 - at } else { at - clip.start })
    prove all.pierces(sewn.from) and all.pierces(sewn.to)
  }

  prove every at in clip.start..clip.end {
    clip.pierces_within(2 * under, clip.shape.stitches[at].from)
      and clip.pierces_within(2 * under, clip.shape.stitches[at].to)
  } by {
    ends_are_near_a_stitch(clip, under, at, 0)
  }
}

// So a clip's stitches can be worked out again from what's saved.
pub proof fn same_stretch_sews_the_same(a: Clip, b: Clip) {
  require a.shape.stitches == b.shape.stitches and a.shape.max_length == b.shape.max_length
  require a.start == b.start and a.end == b.end and a.is_reversed == b.is_reversed
  require a.skip_under() == b.skip_under()
  claim a.size() == b.size() and every at in 0..a.size() { a.stitch(at) == b.stitch(at) }

  if a.skipping is some(own) and b.skipping is some(other) {
    a_part_keeps_its_points(a.shape.skipper(own.under), own.points, 0, a.size(), other.points)
  }
}

// Whether the two can be in one design. Clips of one shape have none of its stitches in common.
pub fn Clip.is_distinct_from(self, other: Clip) -> Bool {
  if @shape.id == other.shape.id
      and (@shape != other.shape or (@start < other.end and other.start < @end)) {
    return false
  }

  @id != other.id
}

spec fn is_cut_by(clips: [Clip], shape: Shape, at: Int) -> Bool {
  at == 0 or at == shape.stitches.size or any clip in clips {
    clip.shape.id == shape.id and (clip.start == at or clip.end == at)
  }
}

// The cuts that some of these clips make in a shape.
pub fn cuts_in(shape: Shape, clips: [Clip]) -> List<Int> {
  proved require every clip in clips {
    if clip.shape.id == shape.id { clip.end <= shape.stitches.size }
  }

  claim are_cuts(result, shape.stitches.size) and result.size - 1 <= shape.stitches.size
  claim every clip in clips {
    if clip.shape.id == shape.id { result.has(clip.start) and result.has(clip.end) }
  }

  claim every cut in result { is_cut_by(clips, shape, cut) }

  var ends = List<Int>()
  for at, clip in clips {
    invariant every end in ends {
      0 <= end <= shape.stitches.size and is_cut_by(clips, shape, end)
    }

    invariant every done in clips[..at] {
      if done.shape.id == shape.id { ends.has(done.start) and ends.has(done.end) }
    }

    if clip.shape.id == shape.id { ends.extend([clip.start, clip.end]) }
  }

  cuts_at(ends, shape.stitches.size)
}

// The same piece of a shape that has been stitched afresh. `cuts` are all those in its old shape,
// and `refitted` is where they fall in the new one.
pub fn Clip.recut(self, cuts: [Int], refitted: [Int], shape: Frozen<Shape>) -> Clip {
  proved require are_cuts(cuts, @shape.stitches.size) and cuts.has(@start) and cuts.has(@end)
  proved require are_cuts(refitted, shape.stitches.size) and refitted.size == cuts.size
  claim identical(result, Clip {
    ..self,
    shape,
    start: result.start,
    end: result.end,
    skipping: result.skipping,
  })

  claim result.skip_under() == @skip_under()
  claim every i, cut in cuts {
    (cut == @start) == (refitted[i] == result.start)
      and (cut == @end) == (refitted[i] == result.end)
  }

  (some(first), some(last)) = (cuts.find(@start), cuts.find(@end)) else panic("its ends are cuts")
  @with_stretch(shape, refitted[first], refitted[last])
}

// How often the machine stops for another thread. Threading it at the start doesn't count.
pub fn thread_changes(clips: [Clip]) -> Int {
  claim result == range_list(1, clips.size).count(i => clips[i - 1].thread != clips[i].thread)

  var changes = 0
  for i in 1..clips.size {
    if clips[i - 1].thread != clips[i].thread { changes += 1 }
  }

  changes
}
