// The forms that a script's lines can take.

// The kinds of thing that a line can call by name, and that a store may already have.
pub type NameKind = host | machine | scheduler

// What one word of a form stands for. A new name is never that of something which exists.
pub type Slot = word(Text) | name(NameKind) | new_name

pub table Form  | keyword: Str | slots: List<Slot>                      | takes_options: Bool {
  place         | "place"      | [:new_name, :word("on"), :name(:host)] | true
  move          | "move"       | [:name(:machine), :word("to"), :name(:host)] | true
  remove        | "remove"     | [:name(:machine)]                      | false
  group         | "group"      | [:new_name]                            | true
  end           | "end"        | []                                     | false
  host          | "host"       | [:name(:host)]                         | true
  snapshot      | "snapshot"   | [:name(:scheduler)]                    | false
  commit        | "commit"     | [:name(:scheduler)]                    | false
  abort         | "abort"      | [:name(:scheduler)]                    | false
  show_snapshot | "show"       | [:name(:scheduler)]                    | false
  show_fleet    | "show"       | []                                     | false
}

fn Form.fits(self, words: [Str]) -> Bool {
  if words[0] != @keyword { return false }
  rest = words[1..]
  if rest.size < @slots.size or (rest.size > @slots.size and not @takes_options) { return false }
  for at, slot in @slots {
    if slot is :word(expected) and rest[at] != expected { return false }
  }

  true
}

// A line's words, of which there's at least one. It has no form if it fits none.
pub data Line { words: List<Str>, form: Form? }

pub fn Line.of(take words: List<Str>) -> Line {
  form = Form.all.first_where(known => known.fits(words))
  Line { words, form }
}

// The word that fills one of the slots of the line's form.
pub fn Line.word(self, slot: Slot) -> Str {
  form = @form else panic("the line has a form")
  @words[1 + (form.slots.find(slot) else panic("the form has that slot"))]
}

// The words after those slots.
pub fn Line.options(self) -> [Str] {
  form = @form else panic("the line has a form")
  @words[1 + form.slots.size..]
}

// What the word at this place calls by name. It goes by the keyword alone, so that it has an answer
// even if the line has a mistake elsewhere.
pub fn Line.kind_named(self, at: Int) -> NameKind? {
  for form in Form.all {
    if form.keyword == @words[0] and form.slots.get(at - 1) is some(:name(kind)) { return kind }
  }

  none
}
