// Tells which copy of a repeated word belongs to which phrase of a sentence. Neighbors can't, since
// in "alerta de inundación y alerta de tormenta" both copies are beside "inundación". But only one
// way keeps the words of both phrases together.
import ./english
import ./neighbors { Cluster }
import ./ranges { Range }
import ./seating { Fit, Seat, Seating, Way }
import ./terms { Shared }
import ./words { Passage, Word }

// Some clusters of the original, from left to right.
type Phrase = List<Size>

// A sentence of each text. Only the clusters that could be paired between these two count.
data Choices {
  options: Map<Size, List<Size>>,  // the translation's clusters for each of the original's
  suitors: Map<Size, Int>,         // how many of the original's want each of the translation's
  row: List<Size>,                 // the translation's clusters, from left to right
}

fn Choices.new(seats: Set<Seat>) -> Choices {
  var options = Map<Size, List<Size>>(), suitors = Map<Size, Int>()
  for seat in seats {
    options.get_or_insert(seat.original, []).push(seat.translation)
    suitors.increment(seat.translation)
  }

  Choices { options, suitors, row: suitors.keys().sorted() }
}

fn Choices.is_repeated(self, cluster: Size) -> Bool {
  @options[cluster].size > 1 or @suitors[@options[cluster][0]] > 1
}

// Lists the ways to put the phrase on clusters that are side by side in one clause, in any order.
// There are none for a phrase with two copies of a word, since it can't tell them apart.
fn Choices.ways_for(self, phrase: [Size], translation: [Cluster]) -> List<Way> {
  var owners = Map<Size, Size>()
  for cluster in phrase {
    for option in @options[cluster] {
      if owners.has(option) { return [] }
      owners[option] = cluster
    }
  }

  var ways = List<Way>()
  for first, _ in owners {
    var way = List<Seat>(), seated = Set<Size>()
    for each in @row[@row.partition_point(other => other < first)..].first_items(phrase.size) {
      owner = owners.get(each) else break
      if translation[each].clause != translation[first].clause or seated.has(owner) { break }
      seated.add(owner)
      way.push(Seat { original: owner, translation: each })
    }

    if way.size == phrase.size { ways.push(way) }
  }

  ways
}

// Returns the positions of the phrase's first and last word that the other phrase has too.
fn Choices.shared_part(self, phrase: [Size], other: [Size]) -> (Size, Size)? {
  wanted = Set.of(other.flat_map(cluster => @options[cluster]))
  first = try phrase.find_where(cluster => @options[cluster].any(each => wanted.has(each)))
  (first, try phrase.find_last_where(cluster => @options[cluster].any(each => wanted.has(each))))
}

// The first item of a list runs on from the words before it, as in "Avoid Zone 5 and Zone 10", and
// the last into those after it. This cuts each to the shape of the item beside it.
fn Choices.trimmed(self, items: [Phrase]) -> List<Phrase> {
  var phrases = List<Phrase>()
  for at in 1..items.size {
    (first, second) = (items[at - 1], items[at])
    (first_start, first_end) = @shared_part(first, second) else continue
    (second_start, second_end) = @shared_part(second, first) else continue
    extra = first_start - second_start
    size = first.size - extra
    is_parallel = extra >= 0 and first_end - extra == second_end and size <= second.size
    if not is_parallel { continue }
    if size < first.size { phrases.push(first[extra..]) }
    if size < second.size { phrases.push(second[..size]) }
  }

  phrases
}

// What's between two clusters of the original.
type Gap = tight | loose | item_end

fn gap_between(first: Cluster, second: Cluster, original: Passage) -> Gap {
  end = original.bytes_of(first.words).end
  between = original.text[end..original.bytes_of(second.words).start]
  has_joiner =
    original.words[first.words.end - 1..second.words.start + 1].any(word => english.is_joiner(word))
  if first.clause != second.clause or has_joiner or between.has('/') or between.has('&') {
    return :item_end
  }

  if first.words.end == second.words.start { :tight } else { :loose }
}

fn split(members: [Size], are_apart: fn(Size, Size) -> Bool) -> List<Phrase> {
  var phrases = List<Phrase>()
  for at, cluster in members {
    if at == 0 or are_apart(members[at - 1], cluster) { phrases.push([]) }
    phrases[phrases.size - 1].push(cluster)
  }

  phrases
}

// Tries whole items first. For those whose words the translation parts, it tries smaller phrases,
// and at last asks only that a word stay beside one of its two neighbors.
fn Choices.seat(self, original: Passage, from: [Cluster], to: [Cluster]) -> Seating {
  members = @options.keys().sorted()
  items = split(members, (a, b) => gap_between(from[a], from[b], original) == :item_end)
  runs = split(members, (a, b) => gap_between(from[a], from[b], original) != :tight)
  worded = items.filter(item => not english.is_joiner(original.words[from[item[0]].words.start]))
  var seating = Seating()
  for phrases in [items, @trimmed(worded), runs] {
    open = phrases.filter(phrase => {
      phrase.size > 1 and phrase.any(each => @is_repeated(each) and not seating.is_claimed(each))
    })

    seating.add(open.map(phrase => @ways_for(phrase, to)))
  }

  seating.note_ties()
  var lone_words = List<List<Way>>()
  for item in items {
    for at, cluster in item {
      if not @is_repeated(cluster) or seating.is_claimed(cluster) { continue }
      sides = [item[max(at - 1, 0)..at + 1], item[at..].first_items(2)]
      lone_words.push(sides.filter(side => side.size == 2).flat_map(side => @ways_for(side, to)))
    }
  }

  seating.add(lone_words)
  seating
}

// A "the" or an "of" is in no phrase, even if it has a pair.
fn is_mere_filler(text: [Word], part: Range) -> Bool {
  word = text[part.start]
  part.size() == 1
    and english.is_filler(word)
    and not english.is_joiner(word)
    and not english.is_time_of_day(text, part.start)
}

pub type Phrasing {
  original: List<Size>,  // each mention's cluster
  translation: List<Size>,
  seatings: Map<(Size, Size), Seating>,  // for each two sentences that repeat a word
}

// `options` lists, for each mention in the original, those in the translation that it may go with.
pub fn Phrasing.new(
  shared: Shared,
  options: [List<Size>],
  original: Passage,
  translation: Passage,
) -> Phrasing {
  (from, from_homes) = neighbors.clusters_of(shared.original, original.words)
  (to, to_homes) = neighbors.clusters_of(shared.translation, translation.words)
  var by_sentences = Map<(Size, Size), Set<Seat>>()
  for index, mention in shared.original {
    own = from[from_homes[index]]
    if mention.words != own.words or is_mere_filler(original.words, own.words) { continue }
    for other in options[index] {
      found = to[to_homes[other]]
      if shared.translation[other].words != found.words { continue }
      by_sentences.get_or_insert((own.sentence, found.sentence), Set())
        .add(Seat { original: from_homes[index], translation: to_homes[other] })
    }
  }

  var seatings = Map<(Size, Size), Seating>()
  for sentences, seats in by_sentences {
    choices = Choices(seats)
    if seats.size > min(choices.options.size, choices.row.size) {
      seatings[sentences] = choices.seat(original, from, to)
    }
  }

  Phrasing { original: from_homes, translation: to_homes, seatings }
}

// Judges pairing the original's mention at `index` with the translation's at `other`.
pub fn Phrasing.fit(self, sentences: (Size, Size), index: Size, other: Size) -> Fit {
  seating = @seatings.get(sentences) else return :open
  seating.fit(Seat { original: @original[index], translation: @translation[other] })
}
