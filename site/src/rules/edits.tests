// Runs of every kind of edit. Most shapes here have only a few stitches, and most cuts are near a
// clip's ends, so that cuts crowd each other and shapes run short of stitches.
import ./clip { Clip }
import ./design { Design }
import ./drawing { Drawing, Node, Style, oval }
import ./fixtures {
  design_of, point, read_back, saved_text, speck, stitches_of, straight, thread_in, through,
}
import ./jump { TrimLength }
import ./regroup { regroup }
import ./shape { Shape }
import ./shorten { shorten }
import ./skip { SkipLength }
import ./stitch { Across, Down, MaxLength, Point, Stitch }
import ./thread { Thread }
import ./vector { Vector }

pub type Choice = Int where 0 <= it < 50
pub type Peg = Int where -3 <= it <= 3
pub type Pull = Int where -400 <= it <= 400
pub type Spool = Int where 0 <= it <= 2

pub table Scale | tenths: Int {
  speck         | 1
  small         | 6
  medium        | 20
}

// A drawing through three pegs of a grid, which may lie at the very edge of the hoop.
pub data Sketch {
  pegs: [(Peg, Peg); 3],
  scale: Scale,
  center: (Peg, Peg),
  has_corners: Bool,
  is_closed: Bool,
  style: Style,
}

fn Sketch.drawing(self) -> Drawing {
  nodes = @pegs.map(((x, y)) => Node {
    at: point(@center.0 * 213 + x * @scale.tenths, @center.1 * 146 + y * @scale.tenths),
    is_corner: @has_corners,
  })

  Drawing { nodes, is_closed: @is_closed, style: @style }
}

pub type Edit =
  | add(Spool, Sketch)
  | remove(Choice)
  | split(Choice, Choice)
  | chop(Choice, count: Choice)
  | reverse(Choice)
  | keep_direction(Choice, Bool)
  | reorder(Choice, Choice)
  | recolor(Choice, Spool)
  | rename(Choice, Text)
  | retitle(Text)
  | redraw(Choice, Sketch)
  | drag(Choice, right: Pull, down: Pull)
  | set_max_length(MaxLength)
  | set_travels(Bool)
  | set_trim(TrimLength?)
  | set_skip(SkipLength?)
  | regroup
  | shorten
  | save_and_open

fn first_design() -> Design {
  disc = Drawing {
    nodes: oval(Vector { x: 0.0, y: 0.0 }, 40.0, 30.0),
    is_closed: true,
    style: :fill(20),
  }

  var design = design_of([
    (:gold, straight((-300, 0), (300, 0))),
    (:navy, disc),
    (:gold, straight((0, 90), (60, 90))),
  ])
  design.set_max_length(10)
  _ = design.add("Speck", :navy, speck())
  design
}

// Any design that edits can reach, for other tests to try.
pub fn design_after(changes: [Edit]) -> Design {
  var design = first_design()
  for change in changes { apply(edit design, change) }
  design
}

fn apply(edit design: Design, change: Edit) {
  threads: List<Thread> = [:gold, :navy, :poppy]
  count = design.clips.size
  match change {
    :add(spool, sketch) => _ = design.add("Sketch", threads[spool], sketch.drawing())
    :retitle(title) => design.title = title
    :set_max_length(max_length) => design.set_max_length(max_length)
    :set_travels(has_travels) => design.has_travels = has_travels
    :set_trim(trim_over) => design.trim_over = trim_over
    :set_skip(skip_under) => design.set_skip_under(skip_under)
    :regroup => if regroup(design) is some(proposal) { design = proposal.design }
    :shorten => if shorten(design) is some(proposal) { design = proposal.design }
    :save_and_open => design = read_back(design)
    _ if count == 0 => {}
    :remove(choice) => design.remove(choice % count)
    :split(choice, at) => if at + 1 < design.clips[choice % count].size() {
      design.split(choice % count, at + 1)
    }
    :chop(choice, cuts) => for at in choice % count..choice % count + cuts % 6 {
      if design.clips[at].size() == 1 { break }
      design.split(at, 1)
    }
    :reverse(choice) => design.reverse(choice % count)
    :keep_direction(choice, keeps) => design.set_keeps_direction(choice % count, keeps)
    :reorder(from, to) => design.reorder(from % count, to % count)
    :recolor(choice, spool) => design.set_thread(choice % count, threads[spool])
    :rename(choice, name) => design.rename(choice % count, name)
    :redraw(choice, sketch) => _ = design.redraw(choice % count, sketch.drawing())
    :drag(choice, right, down) =>
      _ = design.drag(choice % count, Vector { x: F64(right), y: F64(down) })
  }
}

// Each stitch in its thread, whichever way it's sewn, and how often it is.
fn tally(design: Design) -> Map<(Stitch, Thread), Int> {
  var counts = Map<(Stitch, Thread), Int>()
  for clip in design.clips {
    for stitch in clip.stitches() {
      for way in [stitch, stitch.flipped()] { counts.get_or_insert((way, clip.thread), 0) += 1 }
    }
  }

  counts
}

// How often the design sews each stitch of a shape.
fn times_sewn(design: Design, shape: Shape) -> List<Int> {
  var times = List.filled(shape.stitches.size, 0)
  for clip in design.clips.filter(clip => clip.shape.id == shape.id) {
    expect clip.shape.stitches == shape.stitches
    for at in clip.start..clip.end { times[at] += 1 }
  }

  times
}

// For each clip, its shape from end to end: 1 for a stretch that's sewn, and 0 for a deleted one.
fn stretches(design: Design) -> List<List<Int>> {
  design.clips.map(clip => times_sewn(design, clip.shape).chunks_by(it => it).map(run => run[0]))
}

test "no run of edits loses a stitch, sews one twice or shares an id" (changes: List<Edit>) {
  var design = first_design()
  for change in changes {
    before = copy design
    apply(edit design, change)
    match change {
      :add(..) | :remove(_) | :recolor(..) => {}
      :redraw(..) | :drag(..) | :set_max_length(_) | :set_skip(_) =>
        expect stretches(design) == stretches(before)
      else => expect tally(design) == tally(before)
    }

    expect stretches(design).all(times => times.max() == 1)
    expect design.stitches().all(stitch => 0.0 < stitch.length() <= F64(design.max_length))
    expect Set.of(design.clips.map(clip => clip.id)).size == design.clips.size
  }
}

test "a shape has its drawing's stitches, unless they're too few for its pieces" (
  changes: List<Edit>,
  max_length: MaxLength,
) {
  var design = design_after(changes)
  design.set_max_length(max_length)
  for at, clip in design.clips {
    pieces = design.clips.count(other => other.shape.id == clip.shape.id)
      + stretches(design)[at].count(times => times == 0)
    fresh = stitches_of(clip.shape.drawing, max_length)
    expect (clip.shape.stitches == fresh) == (fresh.size >= pieces)
  }
}

// Each needle point of a clip, measured from its shape's first node.
fn points_in_shape(clip: Clip) -> List<(Int, Int)> {
  first = clip.shape.drawing.nodes[0].at
  points: List<Point> = [clip.first_point()] + clip.stitches().map(stitch => stitch.to)
  points.map(at => (at.x - first.x, at.y - first.y))
}

fn expect_drag_keeps_the_picture(before: Design, choice: Choice, right: Pull, down: Pull) {
  at = choice % before.clips.size
  was = before.clips[at].shape
  dragged = was.drawing.dragged(Vector { x: F64(right), y: F64(down) })
  step = Vector.of(dragged.nodes[0].at) - Vector.of(was.drawing.nodes[0].at)
  is_out =
    was.stitches.any(it => [it.from, it.to].any(end => (Vector.of(end) + step).is_past_edge()))
  if was.is_flattened or is_out { return }

  var design = copy before
  apply(edit design, :drag(choice, right, down))
  expect design.clips[at].shape.drawing == dragged
  for opened in [design, read_back(design)] {
    expect opened.clips.map(it => (it.thread, points_in_shape(it)))
      == before.clips.map(it => (it.thread, points_in_shape(it)))
  }
}

test "a drag moves every needle point of a shape alike, each in its own thread" (
  changes: List<Edit>,
  choice: Choice,
  right: Pull,
  down: Pull,
) {
  design = design_after(changes)
  if not design.clips.is_empty() { expect_drag_keeps_the_picture(design, choice, right, down) }
}

test "a drag keeps the picture of any large shape that has a stretch in another thread" (
  drawing: Drawing,
  max_length: MaxLength,
  percent: Choice,
  right: Pull,
  down: Pull,
) {
  var design = Design(max_length)
  _ = design.add("Large", :navy, drawing) else return
  count = design.clips[0].size() * percent / 50
  if count > 0 { design.split(0, count) }
  design.set_thread(0, :gold)
  expect_drag_keeps_the_picture(design, 0, right, down)
}

test "a drag keeps the picture of a shape whose needle points are from an earlier maximum" {
  var design = design_after([:chop(2, 5), :set_max_length(120)])
  choice = each(2, 8)
  expect design.clips[choice].shape.kept_points is not none
  expect_drag_keeps_the_picture(design, choice, -35, 101)
}

// All but the ids, which aren't saved.
fn facts_of(design: Design, clip: Clip) -> (Text, Thread, Drawing, List<Stitch>, Int?) {
  first_of_its_shape = design.clips.find_where(other => other.shape.id == clip.shape.id)
  (clip.name, clip.thread, clip.shape.drawing, clip.stitches(), first_of_its_shape)
}

test "whatever edits reach is read back the same" (changes: List<Edit>) {
  var design = first_design()
  for change in changes {
    apply(edit design, change)
    back = read_back(design)
    expect (back.title, back.max_length) == (design.title, design.max_length)
    expect (back.has_travels, back.trim_over) == (design.has_travels, design.trim_over)
    expect back.skip_under == design.skip_under
    expect back.clips.map(it => facts_of(back, it)) == design.clips.map(it => facts_of(design, it))
    expect back.clips.map(it => it.keeps_direction) == design.clips.map(it => it.keeps_direction)
    expect saved_text(back) == saved_text(design)
  }
}

fn share_before(clip: Clip) -> F64 {
  thread_in(clip.shape.stitches[..clip.start]) / thread_in(clip.shape.stitches)
}

test "a lone cut goes to the needle point that's nearest its place along the thread" (
  sketch: Sketch,
  percent: Choice,
  max_lengths: (MaxLength, MaxLength),
  redrawn: Sketch?,
) {
  var design = Design(max_lengths.0)
  _ = design.add("Sketch", :gold, sketch.drawing()) else return
  count = design.clips[0].size() * percent / 50
  if count == 0 { return }
  design.split(0, count)
  wanted = share_before(design.clips[1])
  match redrawn {
    some(other) => _ = design.redraw(0, other.drawing())
    none => design.set_max_length(max_lengths.1)
  }

  rest = design.clips[1]
  miss = (share_before(rest) - wanted).abs()
  for start in max(rest.start - 1, 1)..min(rest.start + 2, rest.end) {
    expect miss <= (share_before(Clip { ..rest, start }) - wanted).abs() + 1e-9
  }
}

// Each drawing's first stitches, as this many short clips. The shapes take turns.
fn in_short_clips(drawings: [Drawing], pieces: Int) -> Design {
  var design = Design(10)
  for drawing in drawings { _ = design.add("Large", :gold, drawing) }
  clips = List.filled_by(drawings.size * pieces, at => {
    (whole, piece) = (design.clips[at % drawings.size], at / drawings.size)
    Clip { ..whole, id: at + 1, start: piece * 2, end: piece * 2 + 2 }
  })

  Design.of("", 10, clips) else panic("its clips are distinct")
}

// In these two, going through a shape's stitches for each of its clips would run out of time.
test "an edit stitches each shape once, however many clips it has" {
  places = List<(Across, Down)>.filled_by(100, i => (i % 2 * 1300 - 650, i))
  var design = in_short_clips([through(places, :satin(60))], 1000)
  apply(edit design, each<Edit>(:set_max_length(11), :split(0, 0), :reverse(0), :save_and_open))
  expect design.clips.size >= 1000
}

test "regrouping compares each two shapes, and not each two clips" {
  // They're close all along the hoop's diagonal, but don't touch.
  halves: List<Drawing> = [
    through([(-700, -500), (680, -500), (-700, 480)], :fill(0)),
    through([(700, 500), (-680, 500), (700, -480)], :fill(0)),
  ]
  var design = in_short_clips(halves, 150)
  for at in 0..300 by 2 { design.set_thread(at, :navy) }
  expect regroup(design)?.design.clips.chunks_by(clip => clip.thread).size == 2
}
