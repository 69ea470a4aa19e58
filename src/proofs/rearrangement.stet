// A term for the proof that each variant's folder is built, or has its own copies of what it
// writes.
part of rearrangement

spec fn is_ready(index: Int, step: Step) -> Bool {
  match step {
    :add(variant) => builder.build(at: building_site(index), variant: variant) returned _
    :keep(found, variant) | :move(found, variant) =>
      builder.unshare(at: found.path, variant: variant) returned _
    :retire(_) | :remove(_) => true
  }
}
