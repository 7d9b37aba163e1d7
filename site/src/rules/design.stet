// A design is its clips, in the order that they're sewn. Every edit goes through a method here.
import ./clip { Clip, cuts_in }
import ./cuts { are_cuts, refitted_cuts }
import ./drawing { Drawing }
import ./footprint { Footprint, footprint_of }
import ./jump { TrimLength }
import ./overlap { any_touch }
import ./shape { Shape, stitches_for }
import ./sight { Strand }
import ./skip { SkipLength }
import ./stitch { MaxLength, Point, Stitch }
import ./thread { Thread }
import ./vector { Vector }

part proofs/design

pub type Design {
  pub title: Text = "",
  // Whether a jump becomes running stitches, wherever those would be out of sight.
  pub has_travels: Bool = false,
  // The machine cuts loose jumps that are longer than this, or none if it isn't set.
  pub trim_over: TrimLength? = none,
  pub readonly max_length: MaxLength,
  // Stitches that are shorter than this are skipped, or none are if it isn't set.
  pub readonly skip_under: SkipLength? = none,
  pub readonly clips: List<Clip>,
}
  claim every clip in @clips { clip.shape.max_length == @max_length }
  claim every clip in @clips { clip.skip_under() == @skip_under }
  claim are_distinct(@clips)

// Each clip has an id of its own, and no stitch of a shape is sewn twice.
pub spec fn are_distinct(clips: [Clip]) -> Bool {
  every i, a in clips {
    every j, b in clips {
      if i != j {
        a.id != b.id
          and if a.shape.id == b.shape.id {
            a.shape == b.shape and (a.end <= b.start or b.end <= a.start)
          }
      }
    }
  }
}

pub fn Design.new(max_length: MaxLength = 40) -> Design { Design { max_length, clips: [] } }

// It's none if a clip was stitched to some other maximum or skips stitches, or if two share an id
// or a stitch.
pub fn Design.of(title: Str, max_length: MaxLength, take clips: List<Clip>) -> Design? {
  claim (result is not none)
    == (are_distinct(clips) and every clip in clips {
      clip.shape.max_length == max_length and clip.skipping is none
    })

  claim if result is some(design) {
    design.title == title and design.max_length == max_length and identical(design.clips, clips)
  }

  for at, clip in clips {
    if clip.shape.max_length != max_length or clip.skipping is not none { return none }
    if not clips[..at].all(earlier => earlier.is_distinct_from(clip)) { return none }
  }

  Design { title, max_length, clips }
}

pub fn Design.shown_title(self) -> Str {
  if @title.is_empty() { "Untitled" } else { @title }
}

// The clips' stitches, in the order that they're sewn. None is longer than the chosen maximum.
pub fn Design.stitches(self) -> List<Stitch> {
  claim every stitch in result { stitch.fits(@max_length) }
  claim result.size == @clips.sum(clip => clip.size())
  claim result == @sewn().map(it => it.0)

  @clips.flat_map(clip => clip.stitches())
}

pub fn Design.strands(self) -> List<Strand> { @clips.flat_map(clip => clip.strands()) }

// So a position among the strands says which clips are earlier and which are later.
pub proof fn strands_follow_the_clips(design: Design, at: Int) {
  require 0 <= at < design.clips.size

  spec earlier = design.clips[..at]
  spec later = design.clips[at + 1..]
  claim design.strands()
    == earlier.flat_map(it => it.strands())
      + design.clips[at].strands()
      + later.flat_map(it => it.strands())
  claim earlier.flat_map(it => it.strands()).size == earlier.sum(it => it.size())
}

// Every stitch in order, with the thread that it's sewn in.
pub spec fn Design.sewn(self) -> [(Stitch, Thread)] { @clips.flat_map(clip => clip.sewn()) }

// Whether the two differ in nothing but their clips.
pub spec fn Design.has_settings_of(self, other: Design) -> Bool {
  @title == other.title and @max_length == other.max_length and @has_remedies_of(other)
}

spec fn Design.has_remedies_of(self, other: Design) -> Bool {
  @has_travels == other.has_travels
    and @trim_over == other.trim_over
    and @skip_under == other.skip_under
}

pub spec fn Design.pierces(self, point: Point) -> Bool {
  any clip in @clips { clip.pierces(point) }
}

// Each thread once, in the order that they're first used.
pub fn Design.threads(self) -> List<Thread> {
  var threads = List<Thread>()
  for clip in @clips { threads.push_unique(clip.thread) }
  threads
}

// Each shape once, and for each clip, the position of its shape among those. A shape may have
// thousands of stitches and hundreds of clips, so work on its stitches is done from this list.
pub fn Design.shapes(self) -> (List<Frozen<Shape>>, List<Int>) {
  claim result.1.size == @clips.size and every i, clip in @clips {
    0 <= result.1[i] < result.0.size and result.0[result.1[i]] == clip.shape
  }

  claim every shape in result.0 {
    any clip in @clips { clip.shape == shape }
  }

  var shapes = List<Frozen<Shape>>(), places = List<Int>()
  for clip in @clips {
    place = shapes.find_where(shape => shape.id == clip.shape.id) else shapes.size
    if place == shapes.size { shapes.push(clip.shape) }
    places.push(place)
  }

  (shapes, places)
}

// The other clips that the one at `at` overlaps. This goes by whole shapes, so each half of a split
// shape overlaps whatever the other half does.
pub fn Design.overlapping(self, at: Int) -> List<Int> {
  require 0 <= at < @clips.size
  claim every other: Int {
    result.has(other)
      == (0 <= other < @clips.size
        and other != at
        and any_touch(
          footprint_of(@clips[other].shape, @clips),
          footprint_of(@clips[at].shape, @clips),
        ))
  }

  (shapes, places) = @shapes()
  footprints = shapes.map(shape => Footprint.of(shape, @clips))
  does_overlap = footprints.map(it => it.overlaps(footprints[places[at]]))
  List
    .filled_by(@clips.size, other => other)
    .filter(other => other != at and does_overlap[places[other]])
}

// The first clip of each shape that passes the hoop's edge.
pub fn Design.flattened(self) -> List<Clip> {
  var clips = List<Clip>()
  for clip in @clips {
    if clip.shape.is_flattened and not clips.any(it => it.shape.id == clip.shape.id) {
      clips.push(clip)
    }
  }

  clips
}

pub fn Design.position_of(self, id: Int) -> Int? { @clips.find_where(clip => clip.id == id) }

// A shape keeps its id after the clip that it began with has gone.
fn Design.unused_id(self) -> Int {
  claim every clip in @clips { clip.id < result and clip.shape.id < result }

  (@clips.map(clip => max(clip.id, clip.shape.id)).max() else 0) + 1
}

// Gives "Leaf 2" if there's a "Leaf" already, and "Leaf 3" for a second "Leaf 2".
fn Design.unused_name(self, wanted: Str) -> Text {
  var name = Text(wanted), number = 1
  while @clips.any(clip => clip.name == name) {
    number += 1
    name = "{unnumbered(wanted)} {number}"
  }

  name
}

pub fn unnumbered(name: Str) -> Str {
  (before, after) = name.cut_last(' ')
  if after?.parse_digits(10) is not none { before } else { name }
}

// Sews a new shape last, and returns its clip's id. It's none if there's nothing to sew.
pub fn Design.add(edit self, name: Str, thread: Thread, drawing: Drawing) -> Int? {
  claim (result is none) == stitches_for(drawing, @max_length, none).is_empty()
  claim if result is none {
    identical(self, old self)
  } else {
    @clips.last() is some(clip)
      and identical(@clips[..@clips.size - 1], old @clips)
      and (result == clip.id and clip.thread == thread and clip.shape.drawing == drawing)
      and (clip.start == 0 and clip.end == clip.shape.stitches.size and not clip.is_reversed)
      and (if @skip_under is none { clip.stitches() == clip.shape.stitches })
      and @has_settings_of(old self)
  }

  id = @unused_id()
  shape = try Shape.of(id, drawing, @max_length)
  @clips.push(Clip.whole(@unused_name(name), thread, shape).with_skip_under(@skip_under))
  id
}

pub fn Design.remove(edit self, at: Int) {
  require 0 <= at < @clips.size
  claim identical(@clips, (old @clips).without(at)) and @has_settings_of(old self)

  @clips.remove(at)
}

pub fn Design.rename(edit self, at: Int, name: Str) {
  require 0 <= at < @clips.size
  claim identical(@clips, (old @clips).with_item_at(at, Clip { ..(old @clips)[at], name }))
  claim @has_settings_of(old self)

  @clips[at].name = name
}

pub fn Design.set_thread(edit self, at: Int, thread: Thread) {
  require 0 <= at < @clips.size
  claim identical(@clips, (old @clips).with_item_at(at, Clip { ..(old @clips)[at], thread }))
  claim @has_settings_of(old self)

  @clips[at].thread = thread
}

pub fn Design.set_keeps_direction(edit self, at: Int, keeps_direction: Bool) {
  require 0 <= at < @clips.size
  claim identical(@clips, (old @clips).with_item_at(at, Clip {
    ..(old @clips)[at],
    keeps_direction,
  }))

  claim @has_settings_of(old self)

  @clips[at].keeps_direction = keeps_direction
}

// The clip ends up at position `to`, and the others stay in their order.
pub fn Design.reorder(edit self, from: Int, to: Int) {
  require 0 <= from < @clips.size and 0 <= to < @clips.size
  claim is_permutation(@clips, old @clips) and identical(@clips[to], (old @clips)[from])
  claim identical(@clips.without(to), (old @clips).without(from)) and @has_settings_of(old self)

  clip = @clips.remove(from)
  @clips.insert(to, clip)
}

// The clips that a clip would pass on its way to another place in the order, and that it overlaps.
pub fn Design.crossed_by_reorder(self, from: Int, to: Int) -> List<Clip> {
  require 0 <= from < @clips.size and 0 <= to < @clips.size
  claim every clip: Clip {
    result.has(clip) == any at in 0..@clips.size {
      (from < at <= to or to <= at < from)
        and @clips[at] == clip
        and any_touch(footprint_of(clip.shape, @clips), footprint_of(@clips[from].shape, @clips))
    }
  }

  @overlapping(from).filter(at => min(from, to) <= at <= max(from, to)).map(at => @clips[at])
}

pub fn Design.reverse(edit self, at: Int) {
  require 0 <= at < @clips.size
  claim every point: Point { @pierces(point) == (old self).pierces(point) }
  claim identical(@clips, (old @clips).with_item_at(at, (old @clips)[at].reversed()))
  claim @has_settings_of(old self)

  @clips[at] = @clips[at].reversed()
}

// Cuts a clip in two after `count` of its stitches. The design is sewn exactly as it was.
pub fn Design.split(edit self, at: Int, count: Int) {
  require 0 <= at < @clips.size and 0 < count < @clips[at].size()
  claim @stitches() == (old self).stitches() and @sewn() == (old self).sewn()

  // Travels are worked out from these and the settings, so a split changes none.
  claim @strands() == (old self).strands()
  claim @clips.size == (old @clips).size + 1 and @clips[at].size() == count
  claim every half in @clips[at..at + 2] {
    half.keeps_direction == (old @clips)[at].keeps_direction
  }

  claim identical(@clips[..at], (old @clips)[..at])
    and identical(@clips[at + 2..], (old @clips)[at + 1..])
  claim @has_settings_of(old self)

  (head, tail) = @clips[at].split(count)
  spec tail_stitches = tail.stitches()
  rest = Clip { ..tail, id: @unused_id(), name: @unused_name(tail.name) }
  prove rest.stitches() == tail_stitches
  proof halves_sew_the_same(@clips, at, head, rest)
  @clips = @clips[..at] + [head, rest] + @clips[at + 1..]
}

// No stitch of the shape is left out.
spec fn sew_all_of(clips: [Clip], shape: Shape) -> Bool {
  every at in 0..shape.stitches.size {
    any clip in clips { clip.shape.id == shape.id and clip.start <= at < clip.end }
  }
}

// They're the same clips but for their stitches. A shape that was sewn in full still is, and its
// pieces lie along it in the same order, and meet each other and its ends just where they did.
spec fn are_recut(clips: [Clip], before: [Clip]) -> Bool {
  clips.size == before.size and every i, clip in clips {
    identical(clip, Clip {
      ..before[i],
      shape: clip.shape,
      start: clip.start,
      end: clip.end,
      skipping: clip.skipping,
    })
      and clip.shape.id == before[i].shape.id
      and (clip.start == 0) == (before[i].start == 0)
      and (clip.end == clip.shape.stitches.size) == (before[i].end == before[i].shape.stitches.size)
      and (if sew_all_of(before, before[i].shape) { sew_all_of(clips, clip.shape) })
      and every j, other in clips {
        if other.shape.id == clip.shape.id {
          (clip.end < other.start) == (before[i].end < before[j].start)
            and (clip.end == other.start) == (before[i].end == before[j].start)
        }
      }
  }
}

// Whether the drawing has a stitch for each piece that the shape of the clip at `at` is cut into.
spec fn has_room_for(clips: [Clip], at: Int, drawing: Drawing, max_length: MaxLength) -> Bool {
  stitches_for(drawing, max_length, none).size >= cuts_in(clips[at].shape, clips).size - 1
}

// Changes the shape of a clip, and of any others that were cut from it. Returns false, and changes
// nothing, if there wouldn't be a stitch for each piece of it.
pub fn Design.redraw(edit self, at: Int, drawing: Drawing) -> Bool {
  require 0 <= at < @clips.size
  claim result == has_room_for(old @clips, at, drawing, @max_length)
  claim are_recut(@clips, old @clips) and @has_settings_of(old self)
  claim every i, clip in old @clips {
    if result and clip.shape.id == (old @clips)[at].shape.id {
      @clips[i].shape.drawing == drawing and @clips[i].shape.kept_points is none
    } else {
      identical(@clips[i], clip)
    }
  }

  @replace_shape(at, Shape.of(@clips[at].shape.id, drawing, @max_length))
}

// Moves the shape of a clip, with any others that were cut from it. Returns false, and changes
// nothing, if the hoop's edge wouldn't leave a stitch for each piece of it.
pub fn Design.drag(edit self, at: Int, offset: Vector) -> Bool {
  require 0 <= at < @clips.size
  claim are_recut(@clips, old @clips) and @has_settings_of(old self)
  claim every i, clip in old @clips {
    if result and clip.shape.id == (old @clips)[at].shape.id {
      @clips[i].shape.drawing == clip.shape.drawing.dragged(offset)
    } else {
      identical(@clips[i], clip)
    }
  }

  @replace_shape(at, @clips[at].shape.dragged(offset))
}

// `next` is none if there's nothing to sew.
fn Design.replace_shape(edit self, at: Int, next: Shape?) -> Bool {
  proved require 0 <= at < @clips.size
  proved require if next is some(it) {
    it.id == @clips[at].shape.id and it.max_length == @max_length
  }

  claim result
    == ((next?.stitches.size else 0) >= cuts_in((old @clips)[at].shape, old @clips).size - 1)
  claim are_recut(@clips, old @clips) and @has_settings_of(old self)
  claim every i, clip in old @clips {
    if result and clip.shape.id == (old @clips)[at].shape.id {
      next is some(it) and @clips[i].shape == Frozen.of(it)
    } else {
      identical(@clips[i], clip)
    }
  }

  id = @clips[at].shape.id
  cuts = cuts_in(@clips[at].shape, @clips)
  shape = Frozen.of(next else return false)
  if shape.stitches.size < cuts.size - 1 { return false }
  refitted = refitted_cuts(cuts, @clips[at].shape.stitches, shape.stitches)
  @clips = @clips.map(it => if it.shape.id == id { it.recut(cuts, refitted, shape) } else { it })
  prove every i, clip in old @clips {
    if sew_all_of(old @clips, clip.shape) { sew_all_of(@clips, @clips[i].shape) }
  } by {
    if clip.shape.id == id {
      recutting_leaves_no_gap(old @clips, @clips, cuts, clip.shape, shape)
    }
  }

  true
}

pub fn Design.set_max_length(edit self, max_length: MaxLength) {
  claim @max_length == max_length and @clips.size == (old @clips).size
  claim are_recut(@clips, old @clips) and @title == old @title and @has_remedies_of(old self)
  claim every i, clip in @clips { clip.shape.drawing == (old @clips)[i].shape.drawing }
  claim every i, clip in @clips {
    (clip.shape.kept_points is none) == has_room_for(old @clips, i, clip.shape.drawing, max_length)
  }

  (shapes, places) = @shapes()
  changes = shapes.map(was => {
    cuts = cuts_in(was, @clips)
    now = Frozen.of(was.restitched(max_length, least: cuts.size - 1))
    (cuts, refitted_cuts(cuts, was.stitches, now.stitches), now)
  })

  clips = List.filled_by(@clips.size, at => {
    (cuts, refitted, shape) = changes[places[at]]
    @clips[at].recut(cuts, refitted, shape)
  })

  prove every i, a in @clips {
    every j, b in @clips {
      if a.shape.id == b.shape.id { changes[places[i]] == changes[places[j]] }
    }
  }

  prove every i, a in @clips {
    every j, b in @clips {
      if a.shape.id == b.shape.id and a.end <= b.start { clips[i].end <= clips[j].start }
    }
  }

  prove are_distinct(clips)
  prove every i, clip in @clips {
    if sew_all_of(@clips, clip.shape) { sew_all_of(clips, clips[i].shape) }
  } by {
    recutting_leaves_no_gap(@clips, clips, cuts_in(clip.shape, @clips), clip.shape, clips[i].shape)
  }

  self = Design { ..self, max_length, clips }
}

// No clip's shape or cuts change, so turning it off brings back every needle point.
pub fn Design.set_skip_under(edit self, skip_under: SkipLength?) {
  claim identical(self, Design { ..old self, skip_under, clips: @clips })
  claim @clips.size == (old @clips).size and every i, clip in old @clips {
    identical(@clips[i], Clip { ..clip, skipping: @clips[i].skipping })
  }

  self = Design { ..self, skip_under, clips: @clips.map(clip => clip.with_skip_under(skip_under)) }
}

// The design that sews the clips at these positions, in this order.
pub fn Design.in_order(self, order: [Int]) -> Design {
  require every at in order { 0 <= at < @clips.size }
  proved require every later in 0..order.size {
    every earlier in 0..later { order[earlier] != order[later] }
  }

  claim result.has_settings_of(self) and identical(result.clips, order.map(at => @clips[at]))

  Design { ..self, clips: order.map(at => @clips[at]) }
}
