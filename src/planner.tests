// The planner's refusals, against the slow model.
import ./layout { Sheet }
import ./model { can_be_cut, is_in_bounds, suits_the_grain }
import ./samples {
  ShopBlade, enlarged_layout, misdrawn_layout, part, rect, scattered_layout, two_sides,
}

fn refusal(layout: Layout) -> List<Obstacle>? {
  _ = plan(layout) catch e { return e.obstacles }
  none
}

fn expect_minimal_knot(knot: [Part], layout: Layout) {
  for named in knot {
    expect knot.count(other => other == named) <= layout.parts.count(drawn => drawn == named)
  }

  (rects, blade) = (knot.map(named => named.rect), layout.sheet.blade)
  expect not can_be_cut(rects, blade)
  for index in 0..rects.size {
    expect can_be_cut(rects[..index] + rects[index + 1..], blade)
  }
}

fn expect_fair_verdict(layout: Layout) {
  Layout { sheet, parts } = layout
  is_sound = parts.all(drawn => is_in_bounds(drawn, sheet) and suits_the_grain(drawn, sheet))
    and can_be_cut(parts.map(drawn => drawn.rect), sheet.blade)
  verdict = refusal(layout)
  expect (verdict is none) == is_sound

  found = verdict else return
  var misfits = List<Obstacle>()
  for drawn in parts {
    if not is_in_bounds(drawn, sheet) { misfits.push(:outside(drawn)) }
    if not suits_the_grain(drawn, sheet) { misfits.push(:against_grain(drawn)) }
  }

  expect not found.is_empty()
  expect found.filter(obstacle => obstacle is not :knot(_)) == misfits
  for obstacle in found {
    if obstacle is :knot(knot) { expect_minimal_knot(knot, layout) }
  }
}

type FewParts = List<Part> where it.size <= 7

test "any few parts are judged as the model does" (sheet: Sheet, parts: FewParts) {
  expect_fair_verdict(Layout { sheet, parts })
}

test "a slip of the pencil is judged as the model does" (sheet: Sheet, seed: u64) {
  expect_fair_verdict(misdrawn_layout(seed, sheet))
  expect_fair_verdict(misdrawn_layout(seed, two_sides().sheet))
}

test "interlocked parts are judged as the model does" (blade: ShopBlade, seed: u64) {
  expect_fair_verdict(scattered_layout(seed))
  expect_fair_verdict(enlarged_layout(seed, blade))
}

test "the slips lead to each kind of obstacle, and often to none" {
  verdicts =
    List.filled_by(300, seed => refusal(misdrawn_layout(u64(seed), two_sides().sheet)) else [])
  expect verdicts.count(found => found.is_empty()) >= 100
  expect verdicts.count(found => found is [:outside(_)]) >= 10
  expect verdicts.count(found => found is [:against_grain(_)]) >= 10
  expect verdicts.count(found => found is [:knot([first, second])] and first == second) >= 10
  expect verdicts.count(found => found is [:knot([first, second])] and first != second) >= 10
}

test "a part is named twice only if it was drawn twice" {
  sheet = Sheet { length: 80_000, width: 12_200, grain: none, blade: 44, trim: 100 }
  rail = part("Rail", rect(100, 100, 77_777, 900))
  expect refusal(Layout { sheet, parts: [rail] }) is none
  expect refusal(Layout { sheet, parts: [rail, rail] }) == [:knot([rail, rail])]
}
