// Decides which of the folders in the tree each variant gets.
part proofs/matching

import ./inspection { Found, Origin }
import ./name_index { NameIndex }
import ./recipes { Variant }

// Among folders with identical inputs, these kinds are handed out in this order.
type Rank = results | unfinished | unused

// `chosen` has, for each variant, the position of its folder, or none if it needs a new one.
pub type Matching {
  pub readonly variants: [Variant],
  pub readonly folders: [Found],
  pub readonly chosen: List<Size?>,
  pub readonly is_taken: List<Bool>,
}
  claim @chosen.size == @variants.size and @is_taken.size == @folders.size

  // A variant only gets a folder whose inputs are unaltered and the same as its own.
  claim every i in 0..@chosen.size {
    if @chosen[i] is some(index) {
      index < @folders.size and @is_taken[index] and has_inputs_of(@folders[index], @variants[i])
    }
  }

  // No folder goes to two variants.
  claim every i in 0..@chosen.size {
    every j in 0..@chosen.size { i == j or @chosen[i] is none or @chosen[i] != @chosen[j] }
  }

  // A folder is only marked as taken if a variant has it.
  claim every index in 0..@is_taken.size {
    if @is_taken[index] {
      any at in 0..@chosen.size { @chosen[at] is some(given) and given == index }
    }
  }

pub spec fn has_inputs_of(folder: Found, variant: Variant) -> Bool {
  match folder.condition {
    :unused(own)
      | :has_results(own)
      | :finished(own)
      | :running(own)
      | :unfinished(own) => own.fingerprint == variant.fingerprint and match own.tie {
        :files_only => true
        :command(started) => variant.command == started
        :labels(labels) => variant.labels_in_command == labels
      }
    :altered(_) | :outdated => false
  }
}

// Keeping results matters most, then leaving folders where they are, and then keeping their names.
// Where several folders would do equally well, an earlier one is chosen.
pub fn Matching.new(variants: [Variant], folders: [Found], will_run: Bool = false) -> Matching {
  claim result.variants == variants and result.folders == folders

  // If the command is about to be run, no variant gets an unfinished folder.
  claim every chosen in result.chosen {
    if will_run and chosen is some(index) { folders[index].condition is not :unfinished(_) }
  }

  // Results are only left over if every variant with their inputs has been given other results.
  claim every index, folder in folders {
    every at, variant in variants {
      if folder.condition is :has_results(_) | :finished(_) | :running(_)
          and not result.is_taken[index]
          and has_inputs_of(folder, variant) {
        result.chosen[at] is some(other)
          and folders[other].condition is :has_results(_) | :finished(_) | :running(_)
      }
    }
  }

  var matching = Matching {
    variants,
    folders,
    chosen: List.filled_by(variants.size, _ => none),
    is_taken: List.filled(folders.size, false),
  }

  by_path = Map.of_pairs(List.filled_by(folders.size, index => (folders[index].path[..], index)))
  in_place = variants.map(variant => {
    index = try by_path.get(variant.folder)
    if will_run and folders[index].condition is :unfinished(_) { return none }
    if fits(folders[index], variant) { some(index) } else { none }
  })

  // Options that make no difference give several variants the same inputs. Where names don't
  // decide, results that have to move go first to those variants that have no folder yet.
  order = List.filled_by(variants.size, at => at).sorted_by(at => in_place[at] is not none)
  matching.hand_out(in_place, order, :results)
  if not will_run { matching.hand_out(in_place, order, :unfinished) }
  matching.hand_out(in_place, order, :unused)
  matching
}

fn rank_of(folder: Found) -> Rank? {
  match folder.condition {
    :has_results(_) | :finished(_) | :running(_) => :results
    :unfinished(_) => :unfinished
    :unused(_) => :unused
    :altered(_) | :outdated => none
  }
}

// A variant can have a folder that depends on no command, the user's own results under the names
// that its command uses, or a folder that its command was started in.
fn origins_for(variant: Variant) -> List<Origin> {
  var origins: List<Origin> = [
    Origin { fingerprint: variant.fingerprint },
    Origin { fingerprint: variant.fingerprint, tie: :labels(variant.labels_in_command) },
  ]
  if variant.command is some(command) {
    origins.push(Origin { fingerprint: variant.fingerprint, tie: :command(command) })
  }

  origins
}

fn fits(folder: Found, variant: Variant) -> Bool {
  folder.origin() is some(origin) and origins_for(variant).has(origin)
}

fn Matching.offer(edit self, at: Int, index: Int, rank: Rank) {
  if rank_of(@folders[index]) != rank { return }
  if @chosen[at] is none and not @is_taken[index] and fits(@folders[index], @variants[at]) {
    @chosen[at] = index
    @is_taken[index] = true
  }
}

fn Matching.hand_out(edit self, in_place: [Int?], order: [Int], rank: Rank) {
  claim @adds_to(old self, rank)
  claim every at in order { @is_settled(at, rank) }

  for at, folder in in_place {
    if folder is some(index) { @offer(at, index, rank) }
  }

  @hand_out_by_name(order, rank)
  @hand_out_spares(order, rank)
}

// Pairs those whose paths have GROUP=NAME parts in common, beginning with those that have the most.
fn Matching.hand_out_by_name(edit self, order: [Int], rank: Rank) {
  claim @adds_to(old self, rank)

  var names = NameIndex()
  for index, folder in @folders {
    if @is_taken[index] or rank_of(folder) != rank { continue }
    if folder.origin() is some(origin) { names.add(index, origin, folder.path) }
  }

  searches = @variants.map(
    variant => origins_for(variant).map(origin => names.parts_of(origin, variant.folder))
  )
  most = searches.flat_map(own => own.map(parts => parts.size)).max() else return
  for in_common in reverse 1..=most {
    names.drop_taken(@is_taken)
    for at in order {
      if @chosen[at] is not none { continue }
      firsts = searches[at].filter_map(parts => names.first_with(parts, in_common, @is_taken))
      index = firsts.min() else continue
      @offer(at, index, rank)
    }
  }
}

// The positions of the free folders that have each origin, with the earliest last.
type Spares = Map<Origin, List<Int>>

fn Matching.spares(self, rank: Rank) -> Spares {
  claim @has_spares(result, 0, rank)

  var spares = Spares()
  for index, folder in reverse @folders {
    invariant @has_spares(spares, index, rank)

    if @is_taken[index] or rank_of(folder) != rank { continue }
    if folder.origin() is some(origin) { spares.get_or_insert(origin, []).push(index) }
  }

  spares
}

fn Matching.hand_out_spares(edit self, order: [Int], rank: Rank) {
  claim @adds_to(old self, rank)
  claim every at in order { @is_settled(at, rank) }

  var spares = @spares(rank)
  for done, at in order {
    invariant @adds_to(old self, rank)
    invariant @has_spares(spares, 0, rank)

    // A variant that has had its turn has a folder, or there was no spare one for it.
    invariant every earlier in order[..done] { @is_settled(earlier, rank) }

    if @chosen[at] is not none { continue }
    origin = with_earliest_spare(origins_for(@variants[at]), spares) else continue
    edit same_inputs = spares.get(origin) else panic("it has a spare")
    if same_inputs.pop() is some(index) { @offer(at, index, rank) }
  }
}

fn with_earliest_spare(origins: [Origin], spares: Spares) -> Origin? {
  var best: Origin? = none, earliest = 0
  for origin in origins {
    index = spares.get(origin)?.last() else continue
    if best is none or index < earliest { (best, earliest) = (some(copy origin), index) }
  }

  best
}
