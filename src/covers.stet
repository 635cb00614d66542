// Finds small sets of documents that together cover every feature that can be covered.
import ./evidence { Support }
import ./terms { max_features }

const max_sets = 10

// The problem is NP-hard, so the search gives up after looking at this many documents.
const usual_budget = 5_000_000

// Each set lists documents in order, and has none to spare. The smallest sets come first.
// `is_smallest` is false if the search gave up before it found one, and a greedy choice stands in.
pub data Covers { sets: List<List<Size>>, is_smallest: Bool }

// Whether `set` fully supports each feature that any of the documents does.
pub spec fn covers_all(documents: [List<Support>], set: [Size]) -> Bool {
  every support in documents {
    every feature in 0..support.size {
      if support[feature] is :full {
        any at in set {
          documents.get(at) is some(chosen) and chosen.get(feature) == :full
        }
      }
    }
  }
}

pub fn is_cover(documents: [List<Support>], set: [Size]) -> Bool {
  claim result == covers_all(documents, set)

  for support in documents {
    for feature in 0..support.size {
      if support[feature] is not :full { continue }
      if not set.any(at => documents.get(at) is some(chosen) and chosen.get(feature) == :full) {
        return false
      }
    }
  }

  true
}

// Each document is given as its support for each feature. There are no sets if nothing is covered.
pub fn find(documents: [List<Support>], budget: Int = usual_budget) -> Covers {
  require documents.all(support => support.size <= max_features)
  claim every set in result.sets { covers_all(documents, set) }
  claim result.sets.is_empty() == not documents.any(support => support.has(:full))

  covers = search(documents.map(support => mask_of(support)), budget)
  if not covers.sets.all(set => is_cover(documents, set)) { panic("a set doesn't cover the claim") }
  covers
}

// A mask has a bit for each feature.
fn mask_of(support: [Support]) -> u64 {
  claim (result != 0) == support.has(:full)

  var mask: u64 = 0
  for feature, it in support {
    if it is :full { mask |= bit(feature) }
  }

  mask
}

fn bit(feature: Int) -> u64 { u64(1) << feature }

fn union(masks: [u64], documents: [Size]) -> u64 {
  claim (result == 0) == every document in documents { masks[document] == 0 }

  var all: u64 = 0
  for document in documents { all |= masks[document] }
  all
}

type Search {
  masks: List<u64>,
  rarest_first: List<u64>,  // each feature's bit
  budget: Int,
  chosen: List<Size> = [],
  sets: List<List<Size>> = [],
}

fn search(masks: [u64], budget: Int) -> Covers {
  claim result.sets.is_empty() == masks.all(mask => mask == 0)

  candidates =
    List.filled_by(masks.size, at => Size(at)).sorted_by(at => (masks[at].count_ones(), -at))
  target = union(masks, candidates)
  if target == 0 { return Covers { sets: [], is_smallest: true } }

  bits = List.filled_by(max_features, feature => bit(feature))
  rarities = bits.map(it => (masks.count(mask => (mask & it) != 0), it))
  var state = Search { masks, rarest_first: rarities.sorted().map(it => it.1), budget }
  for size in 1..=target.count_ones() { state.extend(candidates, target, 0, size) }

  if state.sets.is_empty() {
    return Covers { sets: [greedy(masks, target)], is_smallest: false }
  }

  Covers { sets: state.sets, is_smallest: true }
}

fn Search.is_over(self) -> Bool { @sets.size == max_sets or @budget <= 0 }

// Records each way to cover `missing` by adding exactly `slots` of the candidates to the chosen
// documents. `repeated` has the features that several of those cover. The most promising candidates
// come last.
// allow(deep-input): each level uses up a slot, and there are no more slots than features.
fn Search.extend(edit self, candidates: [Size], missing: u64, repeated: u64, slots: Size) {
  claim terminates

  if @is_over() { return }
  @budget -= 1 + @chosen.size
  if @chosen.any(at => (@masks[at] & ~repeated) == 0) { return }
  if missing == 0 or slots == 0 {
    if missing == 0 and slots == 0 { @sets.push(@chosen.sorted()) }
    return
  }

  // Some document has to cover the rarest missing feature, so only those are tried next.
  @budget -= candidates.size
  rarest = @rarest_first.first_where(it => (missing & it) != 0) else panic("a feature is missing")
  var others = List<Size>(), branches = List<Size>(), best_gain = 0
  for at in candidates {
    gain = @masks[at] & missing
    best_gain = max(best_gain, gain.count_ones())
    if (gain & rarest) != 0 { branches.push(at) } else if gain != 0 { others.push(at) }
  }

  if best_gain * slots < missing.count_ones() { return }

  // A branch leaves out those that were tried before it, so no set is found twice.
  first_branch = others.size
  remaining = others + branches
  for next in reverse first_branch..remaining.size {
    mask = @masks[remaining[next]]
    @chosen.push(remaining[next])
    @extend(remaining[..next], missing & ~mask, repeated | (mask & ~missing), slots - 1)
    _ = @chosen.pop()
  }
}

// Keeps taking the document that adds the most, and then drops any that the others made needless.
fn greedy(masks: [u64], target: u64) -> List<Size> {
  var set = List<Size>(), missing = target
  while missing != 0 {
    best = masks.find_max_by(mask => (mask & missing).count_ones())
      else panic("the target has documents")
    set.push(best)
    missing &= ~masks[best]
  }

  for document in copy set {
    without = set.filter(other => other != document)
    if union(masks, without) == target { set = without }
  }

  set.sorted()
}
