// Measures how alike the surroundings of two mentions are.
import ./ranges { Range }
import ./terms { Mention }
import ./words { Word }

// The weight of a neighbor that's 1, 2, 3 … steps away in the same clause. A step is a shared term
// and not a word, since languages need different numbers of words to say the same thing.
const weights: List<Size> = [8, 4, 3, 2, 2, 2]
const other_clause_weight = 1

// The weight of being in the same sentence of both texts. It counts twice if that's so both from
// the top and from the bottom, as when no sentence was split or joined.
const sentence_weight = 2

data Neighbor { terms: List<Size>, weight: Size }

// Mentions that overlap, such as a phrase and a word in it, which together count as one neighbor.
pub data Cluster { terms: List<Size>, words: Range, clause: Size, sentence: Size }

pub type Surroundings { neighbors: List<Neighbor>, sentences_above: Size, sentences_below: Size }

// Also returns the cluster that each mention is in.
pub fn clusters_of(mentions: [Mention], text: [Word]) -> (List<Cluster>, List<Size>) {
  var clusters = List<Cluster>(), homes = List<Size>(), end = 0
  for mention in mentions {
    if mention.words.start >= end {
      word = text[mention.words.start]
      clusters.push(Cluster {
        terms: [],
        words: mention.words,
        clause: word.clause,
        sentence: word.sentence,
      })
    }

    end = max(end, mention.words.end)
    edit cluster = clusters[clusters.size - 1]
    cluster.terms.push_unique(mention.term)
    cluster.words.end = end
    homes.push(clusters.size - 1)
  }

  (clusters, homes)
}

fn neighbors_of(home: Size, clusters: [Cluster]) -> List<Neighbor> {
  var neighbors = List<Neighbor>()
  for step, near_weight in weights {
    for at in [home - step - 1, home + step + 1] {
      cluster = clusters.get(at) else continue
      if cluster.sentence != clusters[home].sentence { continue }
      is_near = cluster.clause == clusters[home].clause
      weight = if is_near { near_weight } else { other_clause_weight }
      neighbors.push(Neighbor { terms: cluster.terms, weight })
    }
  }

  neighbors
}

// Describes the surroundings of each mention. The mentions have to run from left to right.
pub fn survey(mentions: [Mention], text: [Word]) -> List<Surroundings> {
  (clusters, homes) = clusters_of(mentions, text)
  homes.map(home => Surroundings {
    neighbors: neighbors_of(home, clusters),
    sentences_above: clusters[home].sentence,
    sentences_below: text[text.size - 1].sentence - clusters[home].sentence,
  })
}

// `total` is 0 if nothing suggests that two mentions belong together. `in_clause` is the part of it
// that's from neighbors in the clauses of both.
pub data Likeness { total: Int = 0, in_clause: Int = 0 }

// Which side a neighbor is on doesn't count, because word order differs between languages.
pub fn Surroundings.likeness(self, other: Surroundings) -> Likeness {
  var likeness = Likeness {}
  if @sentences_above == other.sentences_above { likeness.total += sentence_weight }
  if @sentences_below == other.sentences_below { likeness.total += sentence_weight }
  for neighbor in @neighbors {
    // The nearest neighbors come first.
    counterpart =
      other.neighbors.first_where(each => each.terms.any(term => neighbor.terms.has(term)))
    weight = min(neighbor.weight, (counterpart else continue).weight)
    likeness.total += weight
    if weight > other_clause_weight { likeness.in_clause += weight }
  }

  likeness
}
