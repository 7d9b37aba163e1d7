// Tajima's DST format, which nearly every embroidery machine reads. It has a header of 512 bytes,
// and then three bytes for each move of the hoop.
import ./design { Design }
import ./overlap { bounds_of }
import ./program { Step, is_sewable, steps_of }
import ./stitch { MaxLength, Point, Stitch }

const header_size = 512
const longest_move = 121

// A machine cuts the thread when it meets this many jump records in a row.
const hops_in_a_trim = 3

pub table Command | flags: u8 {
  stitch          | 0x03
  jump            | 0x83
  stop            | 0xc3
  end             | 0xf3
}

// A move is a sum of powers of three, each of which is added, subtracted or left out. These are the
// byte and the bit that add each power to x. The next bit up subtracts it, and y has the same bits
// counted from the other end of the byte.
const digit_places = [(0, 0), (1, 0), (0, 2), (1, 2), (2, 2)]

// A move to the right and upward.
pub data Record { command: Command, dx: Int = 0, dy: Int = 0 }
  where dx.abs() <= longest_move and dy.abs() <= longest_move

// No move that sews is longer than the maximum, and that includes the locks.
spec fn sew_within(records: [Record], max_length: MaxLength) -> Bool {
  every record in records {
    if record.command is :stitch {
      record.dx * record.dx + record.dy * record.dy <= max_length * max_length
    }
  }
}

pub proof fn a_machine_sews_nothing_too_long(design: Design) {
  claim if steps_of(design) returns steps {
    if records_for(steps) returns records { sew_within(records, design.max_length) }
  }
}

pub fn dst_file(design: Design) -> List<u8> {
  steps = steps_of(design)
  records = records_for(steps)
  var file = header(design.shown_title(), steps, records).into_bytes()
  file.grow_to(header_size, ' ')
  for record in records { file.extend(record.bytes()) }
  file
}

fn records_for(steps: [Step]) -> List<Record> {
  claim every max_length: MaxLength {
    if is_sewable(steps, max_length) { sew_within(result, max_length) }
  }

  var records = List<Record>(), needle = Point { x: 0, y: 0 }
  for i, step in steps {
    invariant if i > 0 { needle == steps[i - 1].at }

    if step.move is :stitch {
      sew(edit records, needle, step.at)

      // Sewing back and forth locks each end of the thread, so that it holds once it's snipped.
      is_at_an_end = steps[i - 1].move is not :stitch or steps.get(i + 1)?.move != some(:stitch)
      if is_at_an_end {
        sew(edit records, step.at, needle)
        sew(edit records, needle, step.at)
      }
    } else {
      if step.move is :new_thread and i > 0 { records.push(Record { command: :stop }) }
      jump(
        edit records,
        needle,
        step.at,
        least: if step.move is :trim { hops_in_a_trim } else { 0 },
      )
      sew(edit records, step.at, step.at)
    }

    needle = step.at
  }

  records.push(Record { command: :end })
  records
}

fn sew(edit records: List<Record>, from: Point, to: Point) {
  records.push(Record { command: :stitch, dx: to.x - from.x, dy: from.y - to.y })
}

fn jump(edit records: List<Record>, from: Point, to: Point, least: Int = 0) {
  claim (old records).is_prefix_of(records)
    and every hop in records[(old records).size..] { hop.command is :jump }

  // The hops add up exactly, so nothing that's sewn after a jump is out of place.
  claim records.sum(it => it.dx) == (old records).sum(it => it.dx) + to.x - from.x
    and records.sum(it => it.dy) == (old records).sum(it => it.dy) + from.y - to.y

  // A trim has all the hops that ask for one, and a jump of up to 24 mm has too few.
  claim records.size >= (old records).size + least
  claim if least == 0 and not Stitch { from, to }.is_longer_than(240) {
    records.size <= (old records).size + 2
  }

  var dx: Int = to.x - from.x, dy: Int = from.y - to.y
  count = max(max(dx.abs(), dy.abs()).ceil_div(longest_move), least)
  for hops_left in reverse 1..=count {
    invariant records.sum(it => it.dx) + dx == (old records).sum(it => it.dx) + to.x - from.x
    invariant records.sum(it => it.dy) + dy == (old records).sum(it => it.dy) + from.y - to.y
    invariant records.size + hops_left == (old records).size + count

    hop = Record { command: :jump, dx: dx / hops_left, dy: dy / hops_left }
    records.push(hop)
    (dx, dy) = (dx - hop.dx, dy - hop.dy)
  }
}

fn Record.bytes(self) -> [u8; 3] {
  var bytes = [u8(0), 0, @command.flags], x = @dx, y = @dy
  for (byte, bit) in digit_places {
    (across, up) = (lowest_digit(x), lowest_digit(y))
    if across != 0 {
      bytes[byte] |= u8(0x01) << (if across > 0 { bit } else { bit + 1 })
    }

    if up != 0 {
      bytes[byte] |= u8(0x80) >> (if up > 0 { bit } else { bit + 1 })
    }

    (x, y) = ((x - across) / 3, (y - up) / 3)
  }

  bytes
}

// A number's last digit in balanced ternary, which is -1, 0 or 1.
fn lowest_digit(number: Int) -> Int { (number + 1).floor_mod(3) - 1 }

fn header(title: Str, steps: [Step], records: [Record]) -> Text {
  var label = ""
  for c in title.bytes {
    if c is ' '..='~' { label.push(c) }
  }

  bounds = bounds_of(steps.map(step => Stitch { from: step.at, to: step.at }))
  fields = [
    "LA:{label.first_bytes(16).pad_end(16)}",
    "ST:{padded(records.size, 7)}",
    "CO:{padded(records.count(record => record.command is :stop), 3)}",
    "+X:{padded(max(bounds.right, 0), 5)}",
    "-X:{padded(max(-bounds.left, 0), 5)}",
    "+Y:{padded(max(-bounds.top, 0), 5)}",
    "-Y:{padded(max(bounds.bottom, 0), 5)}",
    "AX:{signed(records.sum(record => record.dx))}",
    "AY:{signed(records.sum(record => record.dy))}",
    "MX:{signed(0)}",
    "MY:{signed(0)}",
    "PD:******",
  ]
  fields.join("\r") + "\r\u{1a}"
}

fn padded(number: Int, width: Int) -> Text { "{number}".pad_start(width) }

fn signed(number: Int) -> Text {
  (if number < 0 { "-" } else { "+" }) + padded(number.abs(), 5)
}
