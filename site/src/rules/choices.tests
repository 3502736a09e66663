import ./items { driver_first_dollars, form_items }

test "every question offers a real choice" {
  for question in Question.all { expect choices_for(question).size >= 2 }
}

test "every item leads to a question" {
  for item in form_items { expect not questions_about(item).is_empty() }
  expect questions_about(:guest_dent) == [:damage, :guests, :guest_costs]
}

test "a sentence has a place for a name just when its choice names someone" {
  for choice in Choice.all {
    expect choice.sentence.contains("NAME") == choice.names_someone()
  }
}

// A sentence and its meaning are written apart, so this looks for the words that tie them together.
test "a choice's sentence says who the situations will charge" {
  for choice in Choice.all {
    words = match choice.party() else continue {
      :split(:by_money, _) => "in proportion to what they put in"
      :split(basis, _) => "{basis.phrase}"
      :driver => if choice == :guest_costs_guest { "A guest pays" } else { "Whoever " }
      :driver_first => "the first ${driver_first_dollars}"
      :borrower => " owner who "
      :turns => "take turns"
      :named(_) => "NAME"
    }

    expect choice.sentence.contains(words)
  }
}

test "a choice's sentence mentions the costs that it may or may not cover" {
  mentions = [(Item.tow, "the tow"), (:premium_rise, "rise in"), (:guest_mess, "cleaning")]
  for choice in Choice.all {
    for (item, words) in mentions {
      expect covers(choice, item) == choice.sentence.contains(words)
    }
  }
}
