import ./model { ModelRate, ModelSale }
import ./sales { price }

// What an edit does to one rate.
type Fate = kept(ModelRate) | edited(ModelRate?, ModelRate?)

test "revisiting just the covered sales equals pricing them all afresh" (
  fates: List<Fate>,
  sold: List<ModelSale>,
) {
  var before = List<Rate>(), after = List<Rate>(), edited = List<ModelRate>()
  for at, fate in fates {
    (was, now) = match fate {
      :kept(rate) => (some(rate), some(rate))
      :edited(a, b) => (a, b)
    }

    if was is some(rate) { before.push(model.to_rate(at, rate)) }
    if now is some(rate) { after.push(model.to_rate(at, rate)) }
    if was != now { edited += [was, now].filter_map(rate => rate) }
  }

  stored = List.filled_by(sold.size, at => model.to_sale(at, sold[at]))
  var first = Matcher(before), fresh = Matcher(after), revision = Revision(before, after)
  var entries = price(stored, edit first)
  visits = revision.apply(edit entries)
  expect entries == price(stored, edit fresh)
  expect visits.revisited == sold.count(sale => edited.any(rate => model.applies(rate, sale)))
}
