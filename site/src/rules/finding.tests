import ./helpers { id_of, meeting_of }

test "whole names come first, then those without their accents, and the opening's before today's" {
  opening = meeting_of("Bo Renee Cy Di René Rene")
  var today = copy opening
  for (was, now) in [
    ("Rene", "Ed"), ("René", "Flo"), ("Bo", "Irene"), ("Cy", "Renè"), ("Di", "Rene"),
  ] {
    today.rename(id_of(today, was), now)
  }

  candidates = candidates_of(opening, today)
  expect matching(candidates, " RENE ").map(id => candidates[id].label) == [
    "Rene (now Ed)", "Di (now Rene)", "René (now Flo)", "Cy (now Renè)", "Renee", "Bo (now Irene)",
  ]

  // A row's note is nobody's name.
  expect matching(candidates, "now") == []
}
