import ./items { form_items, sample_items }
import ./neighbors { sample_neighbors }

pub fn answer(option: Option) -> Term { :answer(Answer { option: option }) }

pub fn terms_with(options: [Option]) -> Terms {
  var terms = Terms()
  for option in options { terms.adopt(answer(option)) }
  terms
}

fn ruled_for_the_host() -> Terms {
  var terms = terms_with([:damage_driver, :guest_costs_host])
  terms.rule(:guest_dent, answer(:guest_costs_host), [answer(:damage_driver)])
  terms
}

test "a second answer takes the place of the first" {
  terms = terms_with([:fuel_driver, :shares_equal, :fuel_equally])
  expect terms.all == [answer(:shares_equal), answer(:fuel_equally)]
  expect terms.option_for(:fuel) == :fuel_equally
  expect terms.option_for(:damage) is none
}

test "a second added term for a cost takes the place of the first, but written terms all stay" {
  key = Term.addition(Addition { item: :lost_key, party: :driver })
  tow = Term.addition(Addition { item: :tow, party: :driver })
  other_tow = Term.addition(Addition { item: :tow, party: :named(1) })
  written =
    ["No dogs.", "No smoking."].map(words => Term.writing(Writing { topic: :guests, words }))
  var terms = Terms()
  for term in [key, tow] + written + [other_tow] { terms.adopt(term) }
  expect terms.all == [key] + written + [other_tow]
}

test "the splits that are offered for a gap follow the answer about moving, unless it's the car itself" {
  for item in form_items {
    parties = additions_for(item, sample_neighbors()).map(addition => addition.party)
    circles = parties.filter_map(party => if party is :split(_, circle) { circle } else { none })
    expect (item, circles)
      == (
        item,
        match item {
          :buyout => List.filled(3, Circle.stayers)
          :sale => List.filled(3, Circle.everyone)
          else => List.filled(if item.kind() == :duty { 0 } else { 3 }, Circle.usual)
        },
      )
  }
}

test "a ruling covers only its own item" {
  terms = ruled_for_the_host()
  expect terms.is_overruled(answer(:damage_driver), :guest_dent)
  expect not terms.is_overruled(answer(:damage_driver), :deductible)
  expect not terms.is_overruled(answer(:guest_costs_host), :guest_dent)
}

test "a ruling goes when either of its answers changes, and doesn't come back with it" {
  for (other, first) in [
    (Option.damage_equally, Option.damage_driver),
    (:guest_costs_guest, :guest_costs_host),
  ] {
    var terms = ruled_for_the_host()
    terms.adopt(answer(other))
    terms.adopt(answer(first))
    expect terms.rulings.is_empty()
  }
}

test "giving the same answer again keeps its ruling" {
  var terms = ruled_for_the_host()
  terms.adopt(answer(:damage_driver))
  expect terms == ruled_for_the_host()
}

test "ruling the other way reverses the first ruling" {
  var terms = ruled_for_the_host()
  terms.rule(:guest_dent, answer(:damage_driver), [answer(:guest_costs_host)])
  expect terms.rulings.map(ruling => ruling.winner) == [answer(:damage_driver)]
}

test "a ruling can't bring in a term that nobody selected" {
  var terms = terms_with([:damage_driver])
  terms.rule(:guest_dent, answer(:guest_costs_host), [answer(:damage_driver)])
  expect terms == terms_with([:damage_driver])
}

test "a ruling is only made between terms that both cover its item" {
  var terms = ruled_for_the_host()
  terms.adopt(answer(:shares_equal))
  before = copy terms
  terms.rule(:guest_dent, answer(:shares_equal), [answer(:damage_driver)])
  terms.rule(:guest_dent, answer(:damage_driver), [
    answer(:guest_costs_host), answer(:shares_equal),
  ])
  terms.rule(:deductible, answer(:guest_costs_host), [answer(:damage_driver)])
  expect terms == before
}

test "saved terms that break the rules aren't read" {
  saved = json.encode(ruled_for_the_host())
  expect json.try_decode<Terms>(saved) == ruled_for_the_host()
  expect json.try_decode<Terms>(saved.replace("guest_costs_host", "damage_equally")) is none
  expect json.try_decode<Terms>(saved.replace("damage_driver", "shop_named")) is none
}

fn offered_for(item: Item) -> List<Party> {
  additions_for(item, sample_neighbors()).map(addition => addition.party)
}

test "each kind of line that we name is offered the same terms as one of the form's" {
  models: List<Item> = [:service, :ticket, :guest_ticket, :renewal, :refill, :sale]
  expect sample_items.map(item => offered_for(item)) == models.map(item => offered_for(item))
  expect sample_items.map(item => offered_for(item).size) == [7, 10, 10, 5, 6, 3]
}
