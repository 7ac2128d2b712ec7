// A slow model of what a card may say. It shares no code with versions.stet.
import ./drawn_names { DrawnPart, has_hyphen }
import ./formats { Separator }
import ./name { Role }

// The roles, in the order in which they get room.
pub const tiers: List<List<Role>> = [
  [:family],
  [:given, :unstated],
  [:parental],
  [:middle],
  [:other],
]

// The model knows only single spaces and hyphens, so this gives each part one or the other.
pub fn with_plain_gaps(parts: [DrawnPart]) -> List<DrawnPart> {
  parts.map(part => DrawnPart {
    ..part,
    after: if part.after is :space | :two_spaces { :space } else { :hyphen },
  })
}

// The first is a card's own hyphen. The others are a table's entry, for a card that has none.
pub table Joiner | text: Str {
  hyphen         | "-"
  space          | " "
  nothing        | ""
  letters        | "XYZ"
}

// What a part may be on a card, from the longest to the shortest.
fn forms_of(part: DrawnPart) -> List<Str> {
  whole = part.sample.on_card
  match part.pick {
    :no_choice if part.is_essential => [whole]
    :no_choice if part.role is :other => [whole, ""]
    :no_choice => [whole, whole[..1], ""]
    :initial => [whole[..1]]
    :left_out => [""]
    :typed | :typed_with_hyphens => ["BO"]
  }
}

pub data Reading { text: Text, last: Size?, lost_hyphens: Int }

// Every card that the rules allow, at any length. The first shortens least, and the last most.
pub fn readings(
  parts: [DrawnPart],
  order: [Size],
  joiner: Joiner,
  after_family: Separator?,
) -> List<Reading> {
  hyphens = order.count(index => has_hyphen(parts, index))
  var all: List<Reading> = [Reading { text: "", last: none, lost_hyphens: hyphens }]
  for index in order {
    all = all.flat_map(so_far => forms_of(parts[index]).map(form => {
      if form.is_empty() { return so_far }
      last = so_far.last else return Reading { ..so_far, text: form, last: index }
      if after_family is some(separator)
          and parts[last].role is :family
          and parts[index].role is not :family {
        return Reading { ..so_far, text: "{so_far.text}{separator.text}{form}", last: index }
      }

      is_joined = last + 1 == index and has_hyphen(parts, last)
      Reading {
        text: "{so_far.text}{if is_joined { joiner.text } else { " " }}{form}",
        last: index,
        lost_hyphens: so_far.lost_hyphens - if is_joined { 1 } else { 0 },
      }
    }))
  }

  all
}

// What a card can't do without: whatever is essential or chosen, and a name if there's one left.
pub fn least_card(
  parts: [DrawnPart],
  order: [Size],
  joiner: Joiner,
  after_family: Separator? = none,
) -> Text {
  wanted = order
    .filter(at => parts[at].pick is not :left_out)
    .sorted_by(at => tiers.find_where(tier => tier.has(parts[at].role)) else panic("no tier"))
  sure = wanted.filter(at => parts[at].is_essential or parts[at].pick is not :no_choice)
  var needed = copy parts
  if wanted.first() is some(first)
      and sure.all(at => parts[at].role is :other)
      and (sure.is_empty() or parts[first].role is not :other) {
    needed[first].is_essential = true
  }

  all = readings(needed, order, joiner, after_family)
  all[all.size - 1].text
}
