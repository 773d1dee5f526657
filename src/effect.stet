// Decides what an edit does to the proteins.
import ./change { Change }
import ./dna { Base }
import ./gene { Gene }
import ./genetic_code { Code }
import ./label { Label }
import ./patch { Patch, growth_before, leave_alone, move_together, run_start }
import ./piece { Piece, Strand }

part effect_shifts

pub table Effect  | words: Str {
  harmless        | "harmless"
  changes_protein | "changes protein"
  shifts_reading  | "shifts reading"
}

// Returns the effect on one label. `after` is the sequence once the edit has been made.
pub fn on_label(region: Label, patch: Patch, before: [Base], after: [Base], code: Code) -> Effect {
  if not region.is_coding() { return :harmless }

  moved = region.after(patch)
  if moved.pieces.is_empty() { return :changes_protein }
  if moved.protein(after, code) == region.protein(before, code) { return :harmless }
  if is_shifted_by(region, patch) { :shifts_reading } else { :changes_protein }
}

pub spec fn keeps_protein(
  region: Label,
  patch: Patch,
  before: [Base],
  after: [Base],
  code: Code,
) -> Bool {
  region.pieces_fit(before.size)
    and region.after(patch).pieces_fit(after.size)
    and region.after(patch).protein(after, code) == region.protein(before, code)
}

pub data Outcome { after: Gene, effect: Effect }

// Makes an edit, and finds its worst effect on any coding region.
pub fn apply(before: Gene, patch: Patch, code: Code) -> Outcome {
  require patch.end() <= before.letters.size

  claim result.after == before.edited(patch)
  claim (result.effect is :harmless) == every region in before.labels {
    if region.is_coding() {
      keeps_protein(region, patch, before.letters, result.after.letters, code)
    }
  }

  claim (result.effect is :shifts_reading) == any region in before.labels {
    region.is_coding()
      and not keeps_protein(region, patch, before.letters, result.after.letters, code)
      and breaks_triplets(region, patch)
  }

  after = before.edited(patch)
  var worst = Effect.harmless
  for region in before.labels {
    match on_label(region, patch, before.letters, after.letters, code) {
      :harmless => {}
      :changes_protein => worst = :changes_protein
      :shifts_reading => return Outcome { after, effect: :shifts_reading }
    }
  }

  Outcome { after, effect: worst }
}

// Whether two labels code for the same protein, or neither codes for any.
pub spec fn code_alike(one: Label, other: Label, letters: [Base], code: Code) -> Bool {
  one.is_coding() == other.is_coding()
    and if one.is_coding() {
      one.pieces_fit(letters.size)
        and other.pieces_fit(letters.size)
        and one.protein(letters, code) == other.protein(letters, code)
    }
}

// Returns the effect of adding, changing or removing a label while the letters stay as they are.
pub fn of_relabeling(before: Label?, after: Label?, letters: [Base], code: Code) -> Effect {
  claim if before is some(one) and after is some(other) {
    (result is :harmless) == code_alike(one, other, letters, code)
      and if result is :shifts_reading { one.is_coding() and other.is_coding() }
  }

  was = if_coding(before)
  now = if_coding(after)
  if was is none and now is none { return :harmless }

  (some(earlier), some(later)) = (was, now) else return :changes_protein
  if earlier.protein(letters, code) == later.protein(letters, code) { return :harmless }
  if is_out_of_step(earlier, later) { :shifts_reading } else { :changes_protein }
}

fn if_coding(region: Label?) -> Label? {
  if (try region).is_coding() { region } else { none }
}
