// Decides which of the folders in the tree each variant gets.
import ./inspection { Condition }
import ./recipes { Fingerprint, Variant }

// A variant's folder that's in the tree now, live or retired.
pub data Found { path: Text, condition: Condition }

// `chosen` has, for each variant, the position of its folder, or none if it needs a new one.
pub type Matching {
  pub readonly variants: [Variant],
  pub readonly folders: [Found],
  pub readonly chosen: List<Size?>,
  pub readonly is_taken: List<Bool>,
}
  claim @chosen.size == @variants.size and @is_taken.size == @folders.size

  // A variant only gets a folder whose inputs are unaltered and the same as its own.
  claim every i in 0..@chosen.size {
    if @chosen[i] is some(index) {
      index < @folders.size and @is_taken[index] and has_inputs_of(@folders[index], @variants[i])
    }
  }

  // No folder goes to two variants.
  claim every i in 0..@chosen.size {
    every j in 0..@chosen.size { i == j or @chosen[i] is none or @chosen[i] != @chosen[j] }
  }

spec fn has_inputs_of(folder: Found, variant: Variant) -> Bool {
  match folder.condition {
    :unused(fingerprint) | :has_results(fingerprint) => fingerprint == variant.fingerprint
    :altered(_) => false
  }
}

// Keeping results matters most, and then leaving folders where they are. Where several folders
// would do equally well, an earlier one is chosen.
pub fn Matching.new(variants: [Variant], folders: [Found]) -> Matching {
  var matching = Matching {
    variants,
    folders,
    chosen: List.filled_by(variants.size, _ => none),
    is_taken: List.filled(folders.size, false),
  }

  by_path = Map.of_pairs(List.filled_by(folders.size, index => (folders[index].path[..], index)))
  in_place = variants.map(variant => {
    index = try by_path.get(variant.folder)
    if fits(folders[index], variant) { some(index) } else { none }
  })

  // Options that make no difference give several variants the same inputs. Results that have to
  // move then go first to those variants that have no folder yet.
  order = List.filled_by(variants.size, at => at).sorted_by(at => in_place[at] is not none)
  for with_results in [true, false] {
    for at, folder in in_place {
      if folder is some(index) and folders[index].has_results() == with_results {
        matching.offer(at, index)
      }
    }

    matching.hand_out_spares(order, with_results)
  }

  matching
}

pub fn Found.has_results(self) -> Bool { @condition is :has_results(_) }

fn Found.fingerprint(self) -> Str? {
  match @condition {
    :unused(fingerprint) | :has_results(fingerprint) => fingerprint
    :altered(_) => none
  }
}

fn fits(folder: Found, variant: Variant) -> Bool {
  folder.fingerprint() is some(fingerprint) and fingerprint == variant.fingerprint
}

fn Matching.offer(edit self, at: Int, index: Int) {
  if @chosen[at] is none and not @is_taken[index] and fits(@folders[index], @variants[at]) {
    @chosen[at] = index
    @is_taken[index] = true
  }
}

fn Matching.hand_out_spares(edit self, order: [Int], with_results: Bool) {
  var spares = Map<Fingerprint, List<Int>>()
  for index, folder in reverse @folders {
    if @is_taken[index] or folder.has_results() != with_results { continue }
    if folder.fingerprint() is some(fingerprint) {
      spares.get_or_insert(fingerprint, []).push(index)
    }
  }

  for at in order {
    if @chosen[at] is not none { continue }
    edit same_inputs = spares.get(@variants[at].fingerprint) else continue
    if same_inputs.pop() is some(index) { @offer(at, index) }
  }
}
