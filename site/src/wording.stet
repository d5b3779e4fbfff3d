// Words the lists in the sign's notes, and joins their sentences.

// The most parts that a list has. "And 2 more" is one of them.
const most_listed = 4

// Joins the sentences that are given.
pub fn sentences(parts: [Text?]) -> Text { parts.filter_map(part => part).join(" ") }

// The ways to list the items, from the fullest to the briefest.
pub fn listings(items: [Text]) -> List<Text> {
  List.filled_by(most_listed, fewer => listed(items, most_listed - fewer))
}

// The same for unmet needs, each of which is the names of its choices. Later needs are left out
// before any of the first one's choices are.
pub fn listings_of_needs(needs: [List<Text>]) -> List<Text> {
  var ways = List<Text>()
  for most in reverse 1..=most_listed { ways.push(needs_listed(needs, most, most_listed)) }
  for most in reverse 1..most_listed { ways.push(needs_listed(needs, 1, most)) }
  ways.push(needs.size.with_noun("unmet need", "unmet needs"))
  ways
}

fn needs_listed(needs: [List<Text>], most_needs: Int, most_choices: Int) -> Text {
  items = needs.map(choices => listed(choices, most_choices, between: " or ", before_last: " or "))
  if needs.all(choices => choices.size == 1) { return listed(items, most_needs) }

  // Nobody could tell what "a and b or c" means.
  listed(items, most_needs, between: ", for ", before_last: ", and for ")
}

// Names no more than `most` of the items, and counts the rest.
fn listed(items: [Text], most: Int, between: Str = ", ", before_last: Str = " and ") -> Text {
  if items.size <= 1 { return items.join("") }
  last = if items.size > most { min(most, most_listed - 1) } else { items.size - 1 }
  ending = if items.size > most { "{items.size - last} more" } else { "{items[last]}" }
  "{items[..last].join(between)}{before_last}{ending}"
}

expect sentences([none, "It's lost.", none, "Press F4."]) == "It's lost. Press F4."

expect listings(["a", "b", "c", "d"])
  == ["a, b, c and d", "a, b, c and 1 more", "a, b and 2 more", "a and 3 more"]

expect listed(["a", "b", "c", "d", "e"], most_listed) == "a, b, c and 2 more"

expect listings_of_needs([["a", "b", "c", "d"], ["e"], ["f"], ["g"]]) == [
  "a or b or c or d, for e, for f, and for g",
  "a or b or c or d, for e, for f, and for 1 more",
  "a or b or c or d, for e, and for 2 more",
  "a or b or c or d, and for 3 more",
  "a or b or c or 1 more, and for 3 more",
  "a or b or 2 more, and for 3 more",
  "a or 3 more, and for 3 more",
  "4 unmet needs",
]
