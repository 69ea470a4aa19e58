// Terms for the proof that no results are left over while a variant could have them.
part of matching

// Whether the only change since `earlier` is that variants with no folder got ones of this kind.
spec fn Matching.adds_to(self, earlier: Matching, rank: Rank) -> Bool {
  @variants == earlier.variants
    and @folders == earlier.folders
    and (every index in 0..@folders.size {
      if earlier.is_taken[index] { @is_taken[index] }
    })
    and every at in 0..@variants.size {
      @chosen[at] == earlier.chosen[at]
        or (earlier.chosen[at] is none
          and @chosen[at] is some(index)
          and rank_of(@folders[index]) == rank)
    }
}

spec fn Matching.is_spare(self, index: Int, rank: Rank) -> Bool {
  0 <= index < @folders.size and not @is_taken[index] and rank_of(@folders[index]) == rank
}

// Whether the variant has a folder, or else there's no spare one of this kind for it.
spec fn Matching.is_settled(self, at: Int, rank: Rank) -> Bool {
  0 <= at < @variants.size
    and (@chosen[at] is not none or every index in 0..@folders.size {
      not (@is_spare(index, rank) and has_inputs_of(@folders[index], @variants[at]))
    })
}

// Whether `spares` lists just the spare folders from position `from` on, each once.
spec fn Matching.has_spares(self, spares: Spares, from: Int, rank: Rank) -> Bool {
  (every origin, listed in spares {
    (every index in listed {
      from <= index
        and @is_spare(index, rank)
        and @folders[index].origin() is some(own)
        and own == origin
    })
      and every j in 0..listed.size {
        every i in 0..j { listed[i] > listed[j] }
      }
  })
    and every index in from..@folders.size {
      if @is_spare(index, rank) and @folders[index].origin() is some(origin) {
        spares.get(origin) is some(listed) and listed.has(index)
      }
    }
}
