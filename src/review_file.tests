import codec
import file_details
import sim
import system { FakeDisk }
import ./samples { mark_of, members, model_of, report_of, tabbed }

with Fs, Disk, FileInfo, FileControl = FakeDisk.new(), Holding = Held()

// Marks of a block, another block and a break.
fn three_marks() -> List<Mark> {
  model = model_of(members([("S!B10", "7")]))
  [
    mark_of(model, :blocks, "S!B2:B31", :checked, "Per rules"),
    mark_of(model, :blocks, "S!C2:C31", :checked, "long ".repeat(2000)),
    mark_of(model, :breaks, "S!B10", :queried, "Why 7?"),
  ]
}

// Runs another explorer, which makes these marks and quits. Returns those that it found.
fn visit(path: Path, made: [Mark] = []) -> List<Mark> {
  with Holding = Held() {
    found = open(path)
    for mark in made { add(path, :put(mark)) }
    found
  }
}

test "an absent file is an empty review, and reading it doesn't create it" {
  expect read("review").is_empty() and Fs.files.is_empty()
  expect visit("review").is_empty() and read("review").is_empty()
}

test "marks and removals are there when a review is opened again" {
  all = three_marks()
  _ = visit("review", all)
  expect visit("review") == all
  _ = open("review")
  add("review", :remove(all[1].seen))
  expect read("review") == [all[0], all[2]]
}

test "a file that's cut, altered or added to anywhere is refused and left alone" {
  all = three_marks()
  _ = visit("review", [all[0], all[2]])
  whole = Fs.files["review"]
  var damaged: List<List<u8>> = [whole + [0], whole + whole, members().into_bytes()]
  for at in 0..whole.size {
    damaged.push(copy whole[..at])
    damaged.push(concat([whole[..at], [whole[at] ^ 0x10], whole[at + 1..]]))
  }

  for contents in damaged {
    Fs.files["review"] = contents
    expect visit("review") fails Refusal.not_a_review
    expect read("review") fails Refusal.not_a_review
    expect Fs.files["review"] == contents and Fs.files.size == 1
  }
}

test "a folder isn't a review" {
  io.make_folders("review")
  expect read("review") fails Refusal.not_a_review
}

test "one explorer has a review at a time, by any name, before and after a mark" {
  _ = open("review")
  file_details.make_symlink("review", "link")
  for mark in three_marks() {
    expect visit("review") fails Refusal.in_use
    expect visit("link") fails Refusal.in_use
    add("review", :put(mark))
  }

  expect read("link") == three_marks()
}

test "a file that can't be created yet is created by the first mark that can" {
  mark = three_marks()[0]
  _ = open("later/review")
  expect add("later/review", :put(mark)) fails io.Error { reason: :missing, .. }
  io.make_folders("later")
  add("later/review", :put(mark))
  expect read("later/review") == [mark]
  expect visit("later/review") fails Refusal.in_use
}

test "a link to an absent file is an empty review" {
  file_details.make_symlink("review", "link")
  expect read("link").is_empty() and visit("link", three_marks()).is_empty()
  expect read("review") == three_marks()
}

test "a file that can't be written opens, and takes marks once it can" {
  all = three_marks()
  _ = visit("review", [all[0]])
  file_details.chmod("review", 0o444)
  expect open("review") == [all[0]]
  expect add("review", :put(all[1])) fails io.Error { reason: :denied, .. }
  file_details.chmod("review", 0o644)
  add("review", :put(all[1]))
  expect read("review") == all[..2]
}

test "a file that's deleted, or replaced by a copy, loses no mark" {
  all = three_marks()
  _ = open("review")
  add("review", :put(all[0]))
  if each(true, false) { io.remove("review") } else { io.save("review", io.read("review")) }
  add("review", :put(all[1]))
  expect read("review") == all[..2]
  expect visit("review") fails Refusal.in_use
}

test "another review that has taken an open one's place is left alone" {
  all = three_marks()
  _ = open("review")
  _ = visit("other", [all[0]])
  io.rename("other", "review")
  expect add("review", :put(all[1])) fails Refusal.replaced
  expect visit("review") == [all[0]]
}

test "a mark that fails at any step isn't in the file, and the next one is" {
  all = three_marks()
  _ = open("review")
  add("review", :put(all[0]))
  Fs.failing_changes = [each(0..7)]
  expect add("review", :put(all[1])) fails io.Error { .. }
  expect read("review") == [all[0]]
  add("review", :put(all[2]))
  Disk.restart(each(0..3))
  expect read("review") == [all[0], all[2]]
}

test "a power cut at any step loses no mark that was saved" {
  all = three_marks()
  Disk.power_loss_after = each(0..32)
  var saved = 0
  {
    _ = open("review")
    for mark in all {
      add("review", :put(mark))
      saved += 1
    }
  } catch _ {}

  Disk.restart(each(0..10))
  found = read("review")
  expect saved <= found.size <= saved + 1 and found == all[..found.size]
}

// The first release that kept marks wrote this. It pins the fingerprints as well as the format.
const first_release = """
  Rm9ybXVsYSBFeHBsb3JlciByZXZpZXcsIGZvcm1hdCAxCgAAAAAAAAHT9a7MJADBnPCEt1fWiy+Wp52DOQXtgl2IR1Mh
  QTE6QTVIPUIxKlJhdGVAwNdvhLqm+axYvWT6QFggHEoAHWU9mHt4zautPH/B6qe8OgcbU+5ww6ziFl2dHWHAzreCRAZk
  HKICj5CvmYLAkPi7AQGCwJD4uwECgsCQ+LsBAYLAkPi7BAVBc0Jva8Gc8IS3V9aLL5annYM5Be2CXYhEUyFBM0E3QMB/
  iIS6pvmsWL1k+kBYIDyiLxWKUFMVmuw1At0v2RoVe/V5Y0ikGLiapgH9aoFewGYwgkQGZByhAo+Qr5mCwJD4uwEBgsCQ
  +LsDA0FzQjc/wZzwhLdX1osvlqedgzkF7YJdiEdTIUExOkE1WDVKYW46RGVjIGdvZXMgYnkgdGhlIG9yZGVyIG9mIHRo
  ZSBzaGVldHMgaW4gdGhlIGV4cG9ydEDA12+Euqb5rFi9ZPpYNUphbjpEZWMgZ29lcyBieSB0aGUgb3JkZXIgb2YgdGhl
  IHNoZWV0cyBpbiB0aGUgZXhwb3J0WCAcSgAdZT2Ye3jNq608f8Hqp7w6BxtT7nDDrOIWXZ0dYcBlJIJEBmQcogKPkK+Z
  gsCQ+LsBAYLAkPi7AQKCwJD4uwEBgsCQ+LsEBUFzQA==
  """

test "marks that the first release saved still stand" {
  Fs.files["review"] = codec.from_base64(first_release.replace("\n", "")) else panic("it's base64")
  export_text = "Rate\t=SUM(Jan:Dec!$A$1)\nJan!A1\t1\nDec!A1\t2\n"
    + "S!A1\t=B1*Rate\nS!A2\t=B2*Rate\nS!A3\t7\nS!A4\t=B4*Rate\nS!A5\t=B5*Rate\n"

  expect report_of(export_text, read("review")) == tabbed([
    "checked | block | S!A1:A5 |  | =B1*Rate | ok",
    "queried | break | S!A3 |  | 7 | 7?",
    "checked | unfollowed | S!A1:A5 |  | Jan:Dec goes by the order of the sheets in the export |",
  ])
}

// This was written while a retyped formula was still a break.
const before_retyping = """
  Rm9ybXVsYSBFeHBsb3JlciByZXZpZXcsIGZvcm1hdCAxCgAAAAAAAAGBE13gxQDBnPCEt1fWiy+Wp52DOQXtgl2ISFMh
  QjI6QjMxRj1BMi82MEdQZW5zaW9uwNdvhLqm+axYvWT6QFggDnbjo+Ok2O9ahsIf2DrzZBCdjvP046ZYH4HHUCft3TzA
  zreCRAZkHKICj5CvmYLAkPi7AgKCwJD4uwIJgsCQ+LsCAoLAkPi7CxgfQXNCb2vBnPCEt1fWiy+Wp52DOQXtgl2ISFMh
  QzI6QzMxRT1CMioyRENvc3TA12+Euqb5rFi9ZPpAWCD5T31Uqvup6KC+3RZhUR6dPIvwl99eyFkMxTayljBEZ8DOt4JE
  BmQcoQKPkK+ZgsCQ+LsDA4LAkPi7AhgfQXNAwZzwhLdX1osvlqedgzkF7YJdiEVTIUIxMEo9IEExMCAvIDYwR1BlbnNp
  b27Af4iEuqb5rFi9ZPpAWCCn/ExhEhCRh/P7J0tUQEjOVeB5fH+7hHiBt+r6pclSFMBmMIJEBmQcoQKPkK+ZgsCQ+LsC
  AoLAkPi7CgpBc0dTcGFjZXM/
  """

test "a review that has a retyped formula as a break still opens" {
  Fs.files["review"] =
    codec.from_base64(before_retyping.replace("\n", "")) else panic("it's base64")
  expect report_of(members([("S!B10", "= A10 / 60")]), read("review")) == tabbed([
    "changed | block | S!B2:B31 | Pension | =A2/60 | ok",
    "checked | block | S!C2:C31 | Cost | =B2*2 |",
    "gone | break | S!B10 | Pension | = A10 / 60 | Spaces?",
  ])
}
