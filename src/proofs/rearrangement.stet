// A term for the proof that each variant's folder is made ready.
part of rearrangement

spec fn is_ready(index: Int, step: Step) -> Bool {
  match step {
    :add(variant) => builder.build(at: building_site(index), variant: variant) returned _
    :keep(found, variant) | :move(found, variant) =>
      builder.unshare(at: found.path, variant: variant) returned _
    :retire(_) | :remove(_) => true
  }
}
