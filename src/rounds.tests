import ./samples { same_moves, usual_yard }

// This is the first try, with no retry to make up for the search.
test "the search doesn't put work off until after a wait, when the other crane finishes later" {
  yard = usual_yard([
    "space H at 150",
    same_moves("In", 30, "from truck ready 09:00 to 210 due 09:50"),
    same_moves("Out", 30, "from 210 to truck due 09:51"),
    same_moves("Ship", 30, "from ship ready 09:00 to 60 due 10:40"),
  ])
  expect check(yard, plan_in_rounds(yard, 5000, opening: [], cutoffs: [])).figures.late == []
}
