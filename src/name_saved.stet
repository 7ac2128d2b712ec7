// The shape in which a name is reviewed and saved.
part of name

// A name as it's reviewed and saved. One that's read from a file may have been made by older rules,
// so it can't be edited as it is.
pub data Details {
  full: Text = "",
  parts: List<PartDetails> = [],
  greeting: Text = "",
  language: Text = spelling.general,
}

// All of a Part but its places, which can be worked out again.
pub data PartDetails {
  text: Text,
  role: Role = :unstated,
  is_essential: Bool = true,
  own_spelling: Text = "",
  choices: Map<Text, Choice> = Map(),
  cuts: List<Cut> = [],
  seams: List<Seam> = [],
}

pub Details is Json

pub fn Name.details(self) -> Details {
  claim result.are_of(self)

  parts = @parts.map(part => part.details())
  Details { full: @full, parts, greeting: @greeting, language: @language }
}

pub spec fn Details.are_of(self, name: Name) -> Bool {
  (@full, @greeting, @language) == (name.full, name.greeting, name.language)
    and @parts.size == name.parts.size
    and every i, part in name.parts { identical(part, @parts[i].placed(part.places)) }
}

pub fn Part.details(self) -> PartDetails {
  claim identical(self, result.placed(@places))

  PartDetails {
    text: @text,
    role: @role,
    is_essential: @is_essential,
    own_spelling: @own_spelling,
    choices: @choices,
    cuts: @cuts,
    seams: @seams,
  }
}

pub fn PartDetails.placed(self, places: [Size?]) -> Part {
  Part {
    text: @text,
    role: @role,
    is_essential: @is_essential,
    own_spelling: @own_spelling,
    choices: @choices,
    cuts: @cuts,
    seams: @seams,
    places,
  }
}

// A customer who asks for no greeting is greeted by their full name, and never by a guess.
pub fn Details.greeting_or_full(self) -> Str {
  if visible.is_blank(@greeting) { @full } else { @greeting }
}

pub fn Details.without_choices(self) -> Details {
  claim identical(result, Details { ..self, parts: result.parts })
  claim result.parts.size == @parts.size
  claim every i, part in @parts {
    identical(part, PartDetails { ..result.parts[i], choices: part.choices })
  }

  Details { ..self, parts: @parts.map(part => PartDetails { ..part, choices: Map() }) }
}

pub fn Details.without_splits(self) -> Details {
  claim identical(result, Details { ..self, parts: result.parts })
  claim result.parts.size == @parts.size
  claim every i, part in @parts {
    identical(result.parts[i], PartDetails { ..part, cuts: [], seams: [] })
  }

  Details { ..self, parts: @parts.map(part => PartDetails { ..part, cuts: [], seams: [] }) }
}
