// The situations that the neighbors make up for themselves.
import ./causes { follows_a_guests_dent, guest_was_driving, mistake_behind }
import ./items { Item }
import ./names { looks_blank }
import ./stories { Line }
import ./wording { followed_by, listed }

pub const max_custom_stories = 20
pub const max_title_length = 80
pub const max_story_length = 500
pub const max_lines = 6

// A story keeps one number for as long as it's on the form, whatever its title or position.
pub type StoryNumber = Int where 1 <= it <= max_custom_stories

// `words` may be empty, and `guest_pays` is none unless a guest runs up one of the bills.
pub data CustomStory {
  number: StoryNumber,
  title: Text,
  words: Text,
  lines: List<Line>,
  guest_pays: Bool? = none,
}
  where not looks_blank(title)
    and title.char_count() <= max_title_length
    and words.char_count() <= max_story_length
    and 1 <= lines.size <= max_lines
    and lines.all(line => can_be_picked(line.item))
    and lines.all(line => lines.count(other => other.item == line.item) == 1)
    and (guest_pays is not none) == lines.any(line => line.item.is_a_guests_own_cost())

// The others happen only to an owner who has moved away.
pub fn can_be_picked(item: Item) -> Bool { item is not :buyout | :old_wear | :retitle }

pub fn CustomStory.has(self, item: Item) -> Bool { @lines.any(line => line.item == item) }

pub fn CustomStory.has_a_trip(self) -> Bool { @lines.any(line => line.item.follows_an_outing()) }

// The neighbors' own words, and then whatever else the terms may turn on but a move.
pub fn CustomStory.tell(self, driver: Str) -> Text {
  owner_drove =
    @lines.any(line => line.item.follows_an_outing() and not guest_was_driving(line.item, @lines))
  trip: Text = match (owner_drove, @guest_pays) {
    (false, none) => return @words
    (true, none) => "{driver} had the car."
    (false, some(_)) => "{driver} lent the car to a guest."
    (true, some(_)) => "{driver} had the car, and lent it to a guest."
  }

  refusal: List<Text> = if @guest_pays == false { ["The guest won't pay."] } else { [] }
  followed_by(@words, ([trip] + @causes() + refusal).join(" "))
}

// What the page has made of the lines, since an example's shares may rest on that.
fn CustomStory.causes(self) -> List<Text> {
  items = @lines.map(line => line.item)
  by_guest = items.filter(item => follows_a_guests_dent(item, @lines)).map(item => in_brief(item))
  by_mistake =
    items.filter(item => mistake_behind(item, @lines) is not none).map(item => in_brief(item))

  var told = List<Text>()
  if not by_guest.is_empty() { told.push("The guest was driving for {listed(by_guest)}.") }
  if not by_mistake.is_empty() { told.push("A driver's mistake caused {listed(by_mistake)}.") }
  told
}

fn in_brief(item: Item) -> Text { "the {item.label().lower_ascii()}" }

// The lines that the neighbors have named, once each.
pub fn custom_items(stories: [CustomStory]) -> List<Item> {
  claim every item: Item {
    result.has(item) == (item is :custom(_) and stories.any(story => story.has(item)))
  }

  var found = List<Item>()
  for story in stories {
    for line in story.lines {
      if line.item is :custom(_) and not found.has(line.item) { found.push(line.item) }
    }
  }

  found
}
