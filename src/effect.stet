// Decides what an edit does to the proteins.
import ./change { Change }
import ./dna { Base }
import ./gene { Gene }
import ./genetic_code { Code, Residue }
import ./label { Label }
import ./patch { Patch, growth_before, leave_alone, move_together, run_start }
import ./piece { Piece, Strand }

part effect_shifts

pub table Effect  | words: Str {
  harmless        | "harmless"
  changes_protein | "changes protein"
  shifts_reading  | "shifts reading"
}

// What an edit does to one label.
pub type Fate =
  // It's still there, and if it codes for a protein, that's the same one.
  | kept
  | gone(was_coding: Bool)
  | changed(was: List<Residue>, now: List<Residue>)
  | shifted(was: List<Residue>, now: List<Residue>)

fn Fate.effect(self) -> Effect {
  match self {
    :kept | :gone(false) => :harmless
    :changed(_, _) | :gone(true) => :changes_protein
    :shifted(_, _) => :shifts_reading
  }
}

// `after` is the sequence once the edit has been made.
fn fate_of(region: Label, patch: Patch, before: [Base], after: [Base], code: Code) -> Fate {
  claim is_fate_of(result, region, patch, before, after, code)

  moved = region.after(patch)
  if moved.pieces.is_empty() { return :gone(region.is_coding()) }
  if not region.is_coding() { return :kept }

  (was, now) = (region.protein(before, code), moved.protein(after, code))
  if was == now { return :kept }
  if is_shifted_by(region, patch) { :shifted(was, now) } else { :changed(was, now) }
}

pub spec fn is_fate_of(
  fate: Fate,
  region: Label,
  patch: Patch,
  before: [Base],
  after: [Base],
  code: Code,
) -> Bool {
  is_harmed = region.is_coding() and not keeps_protein(region, patch, before, after, code)
  (fate is :gone(_)) == region.after(patch).pieces.is_empty()
    and (fate.effect() is not :harmless) == is_harmed
    and (fate.effect() is :shifts_reading) == (is_harmed and breaks_triplets(region, patch))
}

pub spec fn keeps_protein(
  region: Label,
  patch: Patch,
  before: [Base],
  after: [Base],
  code: Code,
) -> Bool {
  region.pieces_fit(before.size)
    and region.after(patch).pieces_fit(after.size)
    and region.after(patch).protein(after, code) == region.protein(before, code)
}

// There's a fate for each label from before the edit, and `effect` is the worst of theirs.
pub data Outcome { after: Gene, fates: List<Fate>, effect: Effect }

// Makes an edit, and judges each label.
pub fn apply(before: Gene, patch: Patch, code: Code) -> Outcome {
  require patch.end() <= before.letters.size

  claim result.after == before.edited(patch)
  claim (result.effect is :harmless) == every region in before.labels {
    if region.is_coding() {
      keeps_protein(region, patch, before.letters, result.after.letters, code)
    }
  }

  claim (result.effect is :shifts_reading) == any region in before.labels {
    region.is_coding()
      and not keeps_protein(region, patch, before.letters, result.after.letters, code)
      and breaks_triplets(region, patch)
  }

  claim result.fates.size == before.labels.size
  claim every i, region in before.labels {
    is_fate_of(result.fates[i], region, patch, before.letters, result.after.letters, code)
  }

  after = before.edited(patch)
  fates = before.labels.map(region => fate_of(region, patch, before.letters, after.letters, code))
  Outcome { effect: worst_of(fates), after, fates }
}

fn worst_of(fates: [Fate]) -> Effect {
  if fates.any(fate => fate.effect() is :shifts_reading) { return :shifts_reading }
  if fates.all(fate => fate.effect() is :harmless) { :harmless } else { :changes_protein }
}

// Whether two labels code for the same protein, or neither codes for any.
pub spec fn code_alike(one: Label, other: Label, letters: [Base], code: Code) -> Bool {
  one.is_coding() == other.is_coding()
    and if one.is_coding() {
      one.pieces_fit(letters.size)
        and other.pieces_fit(letters.size)
        and one.protein(letters, code) == other.protein(letters, code)
    }
}

// Returns the effect of adding, changing or removing a label while the letters stay as they are.
pub fn of_relabeling(before: Label?, after: Label?, letters: [Base], code: Code) -> Effect {
  claim if before is some(one) and after is some(other) {
    (result is :harmless) == code_alike(one, other, letters, code)
      and if result is :shifts_reading { one.is_coding() and other.is_coding() }
  }

  was = if_coding(before)
  now = if_coding(after)
  if was is none and now is none { return :harmless }

  (some(earlier), some(later)) = (was, now) else return :changes_protein
  if earlier.protein(letters, code) == later.protein(letters, code) { return :harmless }
  if is_out_of_step(earlier, later) { :shifts_reading } else { :changes_protein }
}

fn if_coding(region: Label?) -> Label? {
  if (try region).is_coding() { region } else { none }
}
