// Shorten jumps chooses an order and a direction for each clip. These are its choices and their
// prices.

// The position that a clip has now, and whether it's to be sewn the other way.
pub data Pick { at: Int, is_turned: Bool = false }

pub fn Pick.turned(self) -> Pick { Pick { at: @at, is_turned: not @is_turned } }

pub fn both_ways(at: Int) -> [Pick; 2] { [Pick { at }, Pick { at, is_turned: true }] }

// This many clips, in the order and directions that they have now.
pub fn as_they_are(count: Int) -> List<Pick> { List.filled_by(count, at => Pick { at }) }

// What it costs to sew any pick of some clips straight after any other.
pub type Prices { rows: List<List<F64>> }

pub fn Prices.new(clips: Int, price_of: fn(Pick, Pick) -> F64) -> Prices {
  picks = as_they_are(clips).flat_map(pick => both_ways(pick.at).list())
  Prices { rows: picks.map(before => picks.map(after => price_of(before, after))) }
}

pub fn Prices.between(self, before: Pick, after: Pick) -> F64 {
  @rows[index_of(before)][index_of(after)]
}

pub fn Prices.set(edit self, before: Pick, after: Pick, price: F64) {
  @rows[index_of(before)][index_of(after)] = price
}

// The least that it costs to go from the clip at `from` to the one at `to`, in any directions.
pub fn Prices.least_between(self, from: Int, to: Int) -> F64 {
  var least = F64.infinity()
  for before in both_ways(from) {
    for after in both_ways(to) { least = min(least, @between(before, after)) }
  }

  least
}

fn index_of(pick: Pick) -> Int {
  2 * pick.at + if pick.is_turned { 1 } else { 0 }
}
