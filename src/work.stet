// All that one update has to do, and the lists of folders and moves that follow from it.
part proofs/work

import ./inspection { Found }
import ./moves { Move, has_move }
import ./plan { Plan }
import ./recipes { Variant }
import ./steps { Step, parked }
import ./survey { Survey }
import ./tree { is_own, is_retired, retired, scratch }

// `batch` is the new folder in retired/ for whatever leaves its place in this run.
pub type Work {
  pub readonly steps: List<Step>,
  pub readonly batch: Text,
  pub readonly branches: List<Text>,
}
  // No step sends a folder to where it could be cleared away.
  claim is_retired(@batch)
  claim every step in @steps {
    if step is :add(variant) | :move(_, variant) { not is_own(variant.folder) }
  }

pub fn Work.new(take steps: List<Step>, survey: Survey) -> Work {
  proved require every step in steps {
    if step is :add(variant) | :move(_, variant) { not is_own(variant.folder) }
  }

  Work { steps, batch: "{retired}/{survey.last_batch + 1}", branches: survey.branches }
}

pub fn Work.describe(self) -> List<Text> { @steps.map(step => step.describe(@batch)) }

pub fn Work.leaving(self) -> List<Text> { @steps.filter_map(step => copy step.leaving()?.path) }

pub fn Work.staying(self) -> List<Text> {
  @steps.filter_map(step => if step is :keep(found, _) { some(copy found.path) } else { none })
}

pub fn Work.reused(self) -> List<Text> {
  @steps.filter_map(step => match step {
    :keep(found, _) | :move(found, _) => some(copy found.path)
    :add(_) | :retire(_) | :remove(_) => none
  })
}

pub fn Work.unused(self) -> List<Variant> {
  @steps.filter_map(step => match step {
    :add(variant) => some(copy variant)
    :keep(found, variant) | :move(found, variant) if found.condition is :unused(_) =>
      some(copy variant)
    :keep(_, _) | :move(_, _) | :retire(_) | :remove(_) => none
  })
}

// Returns where the folders that are to be removed will be by then.
pub fn Work.removals(self) -> List<Text> {
  @steps.filter_map(step => if step is :remove(found) { some(parked(found, @batch)) } else { none })
}

// Where the step at this position builds its new folder.
pub fn building_site(index: Int) -> Text { "{scratch}/{index}" }

pub fn Work.departures(self) -> List<Move> {
  claim every move: Move {
    has_move(result, move.from, move.to) == @is_departure(move.from, move.to)
  }

  @steps.filter_map(step => {
    found = try step.leaving()
    if is_retired(found.path) { return none }
    Move { from: found.path, to: parked(found, @batch) }
  })
}

pub fn Work.arrivals(self, plan: Plan) -> List<Move> {
  claim every move: Move {
    has_move(result, move.from, move.to) == @is_arrival(move.from, move.to)
  }

  var moves = List<Move>()
  for index, step in @steps {
    match step {
      :add(variant) => moves.push(Move { from: building_site(index), to: variant.folder })
      :move(found, variant) => moves.push(Move {
        from: parked(found, @batch),
        to: variant.folder,
        only_if_unused: would_mislabel_results(found, variant, plan),
      })
      :keep(_, _) | :retire(_) | :remove(_) => {}
    }
  }

  moves
}

// An unused folder may go to a variant with other names in its command. If the user has since made
// results in it, as for seed=7, they would then pass for those of seed=8.
fn would_mislabel_results(found: Found, variant: Variant, plan: Plan) -> Bool {
  found.condition is :unused(_)
    and plan.labels_in_command_at(found.path) != variant.labels_in_command
}
