// Works out where phrases have to go, if each has a few ways to sit on the translation and no two
// can share a word. It only deduces, so it never picks between two ways that both fit.

// A cluster of the original, on one of the translation.
pub data Seat { original: Size, translation: Size }

// A seat for each cluster of a phrase.
pub type Way = List<Seat>

pub type Fit =
  | seated     // It's the only way that fits.
  | open       // The phrases don't say.
  | tied       // It's one of two ways that fit equally well.
  | ruled_out  // One of its two clusters has to go with another.

pub type Seating {
  taken: Map<Size, Size> = Map(),   // the seat of each cluster of the original that has to have one
  owners: Map<Size, Size> = Map(),  // the same, from the translation's side
  open: List<List<Way>> = [],       // the ways that are left for each phrase that has several
  claimed: Set<Size> = Set(),       // the clusters of all the phrases
  ties: Set<Seat> = Set(),
}

pub fn Seating.new() -> Seating { Seating {} }

pub fn Seating.is_claimed(self, cluster: Size) -> Bool { @claimed.has(cluster) }

fn Seating.allows(self, seat: Seat) -> Bool {
  (@taken.get(seat.original) else seat.translation) == seat.translation
    and (@owners.get(seat.translation) else seat.original) == seat.original
}

// Takes the seats that all of a phrase's ways agree on, until that rules out no more ways. Returns
// false if a phrase is left with none.
fn Seating.deduce(edit self) -> Bool {
  loop {
    count = @taken.size
    var phrases = replace(edit @open, [])
    while phrases.pop() is some(all_ways) {
      ways = all_ways.filter(way => way.all(seat => @allows(seat)))
      for seat in ways.first() else return false {
        if ways[1..].all(way => way.has(seat)) {
          @taken[seat.original] = seat.translation
          @owners[seat.translation] = seat.original
        }
      }

      if ways.size > 1 { @open.push(ways) }
    }

    if @taken.size == count { return true }
  }
}

// Adds some phrases, each with its ways. If they can't all have one, none is preferred.
pub fn Seating.add(edit self, phrases: [List<Way>]) {
  wanted = phrases
    .map(ways => ways.filter(way => way.all(seat => @allows(seat))))
    .filter(ways => not ways.is_empty())
  if wanted.is_empty() { return }
  seats = wanted.flat_map(ways => ways.join([]))
  var trial = copy self
  trial.open.extend(wanted)
  trial.claimed.extend(seats.map(seat => seat.original))
  if trial.deduce() { self = trial } else { @ties.extend(seats) }
}

// Two ways that overlap differ in which side of a word the phrase is on, which neighbors can't
// tell.
pub fn Seating.note_ties(edit self) {
  for ways in @open {
    var uses = Map<Size, Int>()
    for seat in ways.join([]) { uses.increment(seat.translation) }
    for way in ways {
      if way.any(seat => uses[seat.translation] > 1) { @ties.extend(way) }
    }
  }
}

pub fn Seating.fit(self, seat: Seat) -> Fit {
  if not @allows(seat) { return :ruled_out }
  if @taken.has(seat.original) { return :seated }
  if @ties.has(seat) { :tied } else { :open }
}
