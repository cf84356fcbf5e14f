import ./samples { mark_of, members, model_of }

type Step { is_cost: Bool, verdict: Verdict?, note: Text }

test "replaying changes is like making each in turn" (steps: List<Step>) {
  model = model_of(members())
  [pension, cost] = ["S!B2:B31", "S!C2:C31"].map(
    address => mark_of(model, :blocks, address, :checked, "")
  ) else panic("there are two")
  var changes = List<Change>(), marks = List<Mark>()
  for step in steps {
    usual = if step.is_cost { cost } else { pension }
    marks.retain(mark => mark.seen != usual.seen)
    if step.verdict is some(verdict) {
      mark = Mark { ..usual, verdict, note: step.note }
      marks.push(mark)
      changes.push(:put(mark))
    } else {
      changes.push(:remove(usual.seen))
    }
  }

  expect replay(changes) == marks
}
