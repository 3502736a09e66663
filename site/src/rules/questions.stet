// The form's topics and questions. Their options are in options.stet.
import json { Json }

pub table Topic | title: Str      | intro: Str {
  ownership     | "Ownership"     | "Whose car it is, and what it costs before anyone drives it."
  fuel          | "Fuel"          | "The small costs of every trip, which are the first to be resented."
  repairs       | "Repairs"       | "Things that wear out or break with nobody to blame."
  damage        | "Damage"        | "Things that break with somebody to blame, or so it seems."
  guests        | "Guest drivers" | "Cousins, partners and friends, none of whom will sign this."
  leaving       | "Leaving"       | "People move. It's easier to agree now, before anyone knows who."
}

pub Topic is Json

pub table Question | topic: Topic | prompt: Str {
  shares           | :ownership   | "How do you own the car?"
  standing         | :ownership   | "Who pays for insurance and registration?"
  paperwork        | :ownership   | "Who keeps the paperwork current?"
  fuel             | :fuel        | "Who pays for fuel?"
  refill           | :fuel        | "Who refills a low tank?"
  tickets          | :fuel        | "Who pays a ticket?"
  upkeep           | :repairs     | "Who pays for service and worn parts?"
  breakdown        | :repairs     | "Who pays when the car breaks down?"
  shop             | :repairs     | "Who takes the car to the shop?"
  damage           | :damage      | "Who pays for damage done while driving?"
  unexplained      | :damage      | "Who pays for damage that nobody can explain?"
  insurer          | :damage      | "Who deals with the insurer?"
  guests           | :guests      | "May guests drive?"
  guest_costs      | :guests      | "Who pays for what a guest runs up?"
  guest_unpaid     | :guests      | "What if a guest won't pay?"
  moving           | :leaving     | "Does an owner who moves away keep paying?"
  handover         | :leaving     | "What happens to their jobs?"
  old_wear         | :leaving     | "Who pays for wear that shows up just after they go?"
  price            | :leaving     | "What is a leaver's share worth?"
  buyers           | :leaving     | "Who buys it?"
  sale             | :leaving     | "If you sell the car, who gets the money?"
}

pub fn Topic.questions(self) -> List<Question> {
  Question.all.filter(question => question.topic == self)
}
