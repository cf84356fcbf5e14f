// Presses keys at random, and checks the view's own state. What it shows is tested in screen/.
import ./fingerprint
import ./links
import ./marks { Change, Journal, Mark }
import ./rows { Listing }
import ./samples { FakeJournal, members, model_of, with_total }
import ./screen/helpers { backspace, down, end_key, escape, example, page_down, render, right, up }

with Journal = FakeJournal {}

const all_keys = [
  "1",
  "2",
  "3",
  "4",
  "\r",
  "\t",
  "r",
  "f",
  "/",
  "s",
  "t",
  "g",
  "v",
  "?",
  "[",
  "]",
  "a",
  "B4",
  down,
  right,
  escape,
  backspace,
  up,
  end_key,
  page_down,
]

type Columns = Int where 1 <= it <= 120
type Rows = Int where 1 <= it <= 40

test "no keys at any size leave the links out of step with the selection" (
  picks: List<u8>,
  columns: Columns,
  rows: Rows,
) {
  set_time_limit(120s)
  model = model_of(example().export_text)
  var screen = Screen(model), session = ui.Session.new((columns, rows))
  for pick in picks {
    session.send_keys(all_keys[Int(pick) % all_keys.size])
    _ = render(edit session, model, edit screen)
    expect screen.app.rows.is_empty() or screen.app.selected_row() is not none
    feeds = screen.app.links(:feeds).targets
    match screen.app.subject(model) {
      :nothing => expect feeds.is_empty()
      :cells(own) => expect feeds == model.dependents(own).map(cells => app.Target.cells(cells))
      :block(block) =>
        expect feeds.size == links.readers(model.footprints, model.footprints[block]).size
    }
  }
}

const marking_keys = ["c", "x", "c\r", "x\r", "u", "u", "o", "\r", "1", "2", "3"]

test "after any keys and failed saves, a restart would show the same review" (
  picks: List<(u8, Bool)>,
) {
  set_time_limit(120s)
  (earlier, model) = (
    model_of(members([("S!B10", "")])),
    model_of(with_total("=OFFSET(1)+Old") + "S!A32\t1\nS!B32\t7"),
  )
  made = Listing.all
    .flat_map(listing => rows.all(earlier, listing))
    .first_items(5)
    .map(row => Mark {
      seen: fingerprint.of(earlier, row),
      summary: row.summary(earlier),
      verdict: :checked,
      note: "{row.item}",
    })

  Journal.changes = made.map(mark => Change.put(mark))
  var screen = Screen(model, Review(model, made)), session = ui.Session.new((80, 24))
  keys = all_keys[..] + marking_keys[..] + marking_keys[..]
  for (pick, is_full) in picks {
    Journal.is_full = is_full and pick % 2 == 0
    session.send_keys(keys[Int(pick) % keys.size])
    _ = render(edit session, model, edit screen)
    expect screen.app.review.value == Review(model, marks.replay(Journal.changes))
    expect screen.app.rows.is_empty() or screen.app.selected_row() is not none
  }
}
