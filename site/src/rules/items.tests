pub const permit = Item.custom(CustomItem { name: "the parking permit", kind: :car_cost })
pub const tolls = Item.custom(CustomItem { name: "tolls", kind: :trip_cost })
pub const impound_fee = Item.custom(CustomItem { name: "a guest's impound fee", kind: :guest_cost })
pub const permit_renewal = Item.custom(CustomItem { name: "renewing the permit", kind: :job })
pub const washing = Item.custom(CustomItem { name: "washing off the mud", kind: :trip_job })
pub const payout = Item.custom(CustomItem { name: "the insurer's payout", kind: :income })

// There's one of each kind.
pub const sample_items: [Item] = [permit, tolls, impound_fee, permit_renewal, washing, payout]

test "a line isn't read if its name is blank or too long" {
  for (name, is_read) in [
    ("🚗".repeat(60), true),
    ("w".repeat(61), false),
    ("", false),
    (" \u{200E}", false),
  ] {
    saved = json.encode(tolls).replace("tolls", name)
    expect (name, json.try_decode<Item>(saved) is not none) == (name, is_read)
  }
}

test "a heading has a capital for its first letter, and a sentence has the name as it was typed" {
  for (name, heading) in [
    ("the Zone B permit", "The Zone B permit"),
    ("EZ-Pass", "EZ-Pass"),
    ("eBay fees", "EBay fees"),
    ("état des lieux", "État des lieux"),
    ("“free” parking", "“Free” parking"),
    ("\u{200E}🚗 wash", "\u{200E}🚗 Wash"),
    ("2nd key", "2nd key"),
    ("½ of the wax", "½ of the wax"),
    ("高速 tolls", "高速 tolls"),
    ("🚗", "🚗"),
  ] {
    item = Item.custom(CustomItem { name, kind: :car_cost })
    expect item.capitalized_label() == heading and item.phrase() == name
  }
}

test "the form's own headings are as it wrote them" {
  for item in form_items { expect item.capitalized_label() == item.label() }
}
