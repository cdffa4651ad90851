fn made_for(name: Str, page: Int = 0) -> Correction {
  Correction { first_row: [name], format: Format { page } }
}

test "the latest correction comes first, and each fits just its own first row" {
  both = Corrections { latest: made_for("a"), at_last_load: made_for("b") }
  expect both.fitting(["a"]) == made_for("a") and both.fitting(["b"]) == made_for("b")
  expect both.fitting(["a", "b"]) is none and Corrections {}.fitting([]) is none
  expect Corrections { ..both, latest: made_for("b", page: 1) }.fitting(["b"])
    == made_for("b", page: 1)
}

test "a load keeps the correction that it was read by, or else the latest" {
  (loaded, kept) = each(("a", "a"), ("b", "b"), ("c", "a"))
  var corrections = Corrections { latest: made_for("a"), at_last_load: made_for("b") }
  corrections.note_load([loaded])
  corrections.latest = made_for("d")
  expect corrections.as_of_last_load() == Corrections { at_last_load: made_for(kept) }
}
