import ./items { driver_first_dollars, form_items }

test "every question offers a real choice" {
  for question in Question.all { expect options_for(question).size >= 2 }
}

test "every item leads to a question" {
  for item in form_items { expect not questions_about(item).is_empty() }
  expect questions_about(:guest_dent) == [:damage, :guests, :guest_costs]
}

test "a sentence has a place for a name just when its option names someone" {
  for option in Option.all {
    expect option.sentence.contains("NAME") == option.names_someone()
  }
}

// A sentence and its meaning are written apart, so this looks for the words that tie them together.
test "an option's sentence says who the situations will charge" {
  for option in Option.all {
    words = match option.party() else continue {
      :split(:by_money, _) => "in proportion to what they put in"
      :split(basis, _) => "{basis.phrase}"
      :driver => if option == :guest_costs_guest { "A guest pays" } else { "Whoever " }
      :driver_first => "the first ${driver_first_dollars}"
      :borrower => " owner who "
      :turns => "take turns"
      :named(_) => "NAME"
    }

    expect option.sentence.contains(words)
  }
}

test "an option's sentence mentions the costs that it may or may not cover" {
  costs = [(Item.tow, "the tow"), (:premium_rise, "rise in"), (:guest_mess, "cleaning")]
  for option in Option.all {
    for (item, words) in costs {
      expect covers(option, item) == option.sentence.contains(words)
    }
  }
}
