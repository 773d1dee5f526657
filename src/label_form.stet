// What the user fills in to make or change a label.
import ./label { Details, Label, Qualifier }
import ./location

pub data LabelForm {
  // The position of the label that's being changed, or none for a new one.
  index: Size? = none,
  original: Details = Details { kind: label.plain_kind },
  name: Text = "",
  place: Text = "",
  is_coding: Bool = false,
}

pub table Problem | message: Str {
  no_name         | "A label needs a name."
  bad_place       | "Write the place as 10..90, as 10..40,70..90 or as complement(10..90)."
}

pub fn for_selection(start: Size, end: Size) -> LabelForm {
  LabelForm { place: if start == end { "" } else { "{start + 1}..{end}" } }
}

pub fn for_label(index: Size, region: Label) -> LabelForm {
  LabelForm {
    index,
    original: region.details.value,
    name: region.details.name(),
    place: region.place(),
    is_coding: region.is_coding(),
  }
}

// Whatever the form doesn't show is kept from the original.
pub fn LabelForm.to_label(self) -> Label {
  claim if succeeds {
    result.details.without("label").qualifiers == @original.without("label").qualifiers
      and result.details.skipped_letters() == @original.skipped_letters()
      and result.is_coding() == @is_coding
      and (if @is_coding == (@original.kind == label.coding_kind) {
        result.details.kind == @original.kind
      })
  }

  claim succeeds == (not @name.is_blank() and location.parse(@place) is not none)
  claim if succeeds and location.parse(@place) is some(typed) {
    result.pieces == typed.pieces and result.details.is_joined == typed.is_joined
  }

  if @name.is_blank() { fail Problem.no_name }
  found = location.parse(@place) else fail Problem.bad_place

  var details = Details { ..@original, is_joined: found.is_joined }
  if @is_coding {
    details.kind = label.coding_kind
  } else if details.kind == label.coding_kind {
    details.kind = label.plain_kind
  }

  if details.name() != @name {
    details = details.without("label")
    details.qualifiers.push(Qualifier { key: "label", value: label.quoted(@name.trim()) })
  }

  Label { pieces: found.pieces, details: Frozen.of(details) }
}
