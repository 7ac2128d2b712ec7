// The shape in which a name is reviewed and saved.
part of name

// A name as it's reviewed and saved. One that's read from a file may have been made by older rules,
// so it can't be edited as it is.
pub data Details {
  full: Text = "",
  parts: List<PartDetails> = [],
  greeting: Text = "",
  language: Text = spelling.general,
}

// All of a Part but its places, which can be worked out again.
pub data PartDetails {
  text: Text,
  role: Role = :unstated,
  is_essential: Bool = true,
  own_spelling: Text = "",
  choices: Map<Text, Choice> = Map(),
  cuts: List<SavedCut> = [],
  seams: List<SavedSeam> = [],
}

// A record lists the splits at hyphens as cuts, and the others as seams. `number` is the split's
// place, except in older records, which just counted each kind. So it's read only to pair the
// sides.
pub data SavedCut { number: Int, hyphen: Text, is_first_half: Bool, at: Size }
pub data SavedSeam { number: Int, at: Size }

pub Details is Json

pub fn Name.details(self) -> Details {
  claim result.are_of(self)

  parts = @parts.map(part => part.details())
  Details { full: @full, parts, greeting: @greeting, language: @language }
}

pub spec fn Details.are_of(self, name: Name) -> Bool {
  (@full, @greeting, @language) == (name.full, name.greeting, name.language)
    and @parts.size == name.parts.size
    and every i, part in name.parts { @parts[i].are_of(part) }
}

pub fn Part.details(self) -> PartDetails {
  claim result.are_of(self)

  PartDetails {
    text: @text,
    role: @role,
    is_essential: @is_essential,
    own_spelling: @own_spelling,
    choices: @choices,
    cuts: @splits.filter(split => split.is_at_hyphen()).map(split => SavedCut {
      number: split.place,
      hyphen: split.hyphen,
      is_first_half: split.is_first_half,
      at: split.at,
    }),
    seams: @splits
      .filter(split => not split.is_at_hyphen())
      .map(split => SavedSeam { number: split.place, at: split.at }),
  }
}

pub spec fn PartDetails.are_of(self, part: Part) -> Bool {
  at_hyphens = part.splits.filter(split => split.hyphen.size > 0)
  others = part.splits.filter(split => split.hyphen.size == 0)
  identical(part, Part { ..@as_part(), splits: part.splits, places: part.places })
    and (@cuts.size, @seams.size) == (at_hyphens.size, others.size)
    and (every i, cut in @cuts {
      Split { place, at, hyphen, is_first_half } = at_hyphens[i]
      (cut.number, cut.at, cut.hyphen, cut.is_first_half) == (place, at, hyphen, is_first_half)
    })
    and every i, seam in @seams { seam.number == others[i].place and seam.at == others[i].at }
}

// It has the text and the settings, but isn't yet anywhere in a full name.
fn PartDetails.as_part(self) -> Part {
  Part {
    text: @text,
    role: @role,
    is_essential: @is_essential,
    own_spelling: @own_spelling,
    choices: @choices,
  }
}

// A customer who asks for no greeting is greeted by their full name, and never by a guess.
pub fn Details.greeting_or_full(self) -> Str {
  if visible.is_blank(@greeting) { @full } else { @greeting }
}

pub fn Details.without_choices(self) -> Details {
  claim identical(result, Details { ..self, parts: result.parts })
  claim result.parts.size == @parts.size
  claim every i, part in @parts {
    identical(part, PartDetails { ..result.parts[i], choices: part.choices })
  }

  Details { ..self, parts: @parts.map(part => PartDetails { ..part, choices: Map() }) }
}

pub fn Details.without_splits(self) -> Details {
  claim identical(result, Details { ..self, parts: result.parts })
  claim result.parts.size == @parts.size
  claim every i, part in @parts {
    identical(result.parts[i], PartDetails { ..part, cuts: [], seams: [] })
  }

  Details { ..self, parts: @parts.map(part => PartDetails { ..part, cuts: [], seams: [] }) }
}
