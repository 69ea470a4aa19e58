// Terms for the proof that an update makes the moves that its steps call for, and no others.
part of work

// Whether a step takes a live folder out of its place by this move.
pub spec fn Work.is_departure(self, from: Str, to: Str) -> Bool {
  any step in @steps {
    match step {
      :move(found, _) | :retire(found) | :remove(found) =>
        from == found.path and not is_retired(from) and to == "{@batch}/{from}"
      :add(_) | :keep(_, _) => false
    }
  }
}

// Whether a step gives a variant its folder by this move.
pub spec fn Work.is_arrival(self, from: Str, to: Str) -> Bool {
  any index, step in @steps {
    match step {
      :add(variant) => from == building_site(index) and to == variant.folder
      :move(found, variant) => from == parked(found, @batch) and to == variant.folder
      :keep(_, _) | :retire(_) | :remove(_) => false
    }
  }
}
