// A gene together with the list of the edits that led to it.
import ./dna { Base }
import ./effect { Effect }
import ./entry { Entry }
import ./gene { Gene }
import ./genetic_code { Code, Residue }
import ./label { Label }
import ./patch { Patch, corrected }

part revision_lemmas

// Entries are shared, since undo keeps many revisions.
pub data Revision { gene: Gene, entries: List<Frozen<Entry>> = [] }

// The list of edits has gained one entry, and is otherwise as it was.
pub spec fn lists_one_more(before: Revision, after: Revision) -> Bool {
  after.entries.size == before.entries.size + 1 and before.entries.is_prefix_of(after.entries)
}

spec fn lists_one_more_as(before: Revision, after: Revision, verdict: Effect) -> Bool {
  lists_one_more(before, after) and after.entries[before.entries.size].effect == verdict
}

fn Revision.followed_by(self, take next: Gene, take line: Entry) -> Revision {
  Revision { gene: next, entries: @entries + [Frozen.of(line)] }
}

// Every protein that a gene codes for, in the order of its labels.
spec fn proteins(labels: [Label], letters: [Base], code: Code) -> [List<Residue>] {
  labels.filter(region => region.is_coding()).map(region => region.protein(letters, code))
}

// Whether a label has all that Label.after leaves it, less its translation if its protein changed.
spec fn has_true_details(
  now: Label,
  was: Label,
  patch: Patch,
  before: [Base],
  after: [Base],
  code: Code,
) -> Bool {
  now.details.value
    == if was.is_coding() and not effect.keeps_protein(was, patch, before, after, code) {
      was.after(patch).details.without("translation")
    } else {
      was.after(patch).details.value
    }
}

pub fn Revision.edited(self, patch: Patch, code: Code) -> Revision {
  require patch.end() <= @gene.letters.size

  claim lists_one_more_as(self, result, effect.apply(@gene, patch, code).effect)
  claim result.gene.letters == corrected(@gene.letters, @gene.letters.size, patch.changes)

  // Each label that's left is where the edit moved it, and has lost only a false translation.
  spec left = @gene.labels.filter(region => region.after(patch).pieces.size > 0)
  claim result.gene.labels.size == left.size
  claim every i, was in left {
    result.gene.labels[i].pieces == was.after(patch).pieces
      and has_true_details(
        result.gene.labels[i],
        was,
        patch,
        @gene.letters,
        result.gene.letters,
        code,
      )
  }

  // After all that's done to the labels, a harmless edit leaves the very same proteins.
  claim if result.entries[@entries.size].effect is :harmless {
    proteins(result.gene.labels, result.gene.letters, code)
      == proteins(@gene.labels, @gene.letters, code)
  } by {
    coding_regions_stay(@gene.labels, patch)
    prove every i, was in left { result.gene.labels[i].is_coding() == was.is_coding() }
    prove every i, was in left {
      if was.is_coding() {
        effect.keeps_protein(was, patch, @gene.letters, result.gene.letters, code)
      }
    }

    same_proteins(left, @gene.letters, result.gene.labels, result.gene.letters, code)
  }

  var outcome = effect.apply(@gene, patch, code)
  spec letters = outcome.after.letters
  proof moved_labels(@gene.labels, patch)
  var remarks: List<Text> = [entry.describe_edit(patch, @gene.letters, outcome.after.letters)]
  var kept = 0
  for at, region in @gene.labels {
    invariant outcome.after.labels.size == left.size
    invariant kept == @gene.labels[..at].filter(other => other.after(patch).pieces.size > 0).size
    invariant every i, was in left {
      outcome.after.labels[i].pieces == was.after(patch).pieces
        and if i < kept {
          has_true_details(outcome.after.labels[i], was, patch, @gene.letters, letters, code)
        } else {
          outcome.after.labels[i].details == was.after(patch).details
        }
    }

    proof next_one_left(@gene.labels, patch, at)
    moved = region.after(patch)
    if moved.pieces.is_empty() {
      remarks.push("{region.details.title()} is gone")
      continue
    }

    own_effect = effect.on_label(region, patch, @gene.letters, outcome.after.letters, code)
    if own_effect is not :harmless {
      was = region.protein(@gene.letters, code)
      now = moved.protein(outcome.after.letters, code)
      how = if own_effect is :shifts_reading {
        entry.describe_shift(was, now)
      } else {
        entry.describe_change(was, now)
      }

      remarks.push_unique("{region.details.name()} {how}")

      // Without this step, proving that the details fit takes a long search.
      prove moved.details.without("translation").fits(letters.size) by {
        fits_without(moved.details.value, "translation", letters.size)
      }

      // The protein that the file recorded is no longer true.
      outcome.after.set_details(kept, moved.details.without("translation"))
    }

    if region.is_coding() and patch.changes.any(change => region.has_splice_site_at(change)) {
      remarks.push_unique("at a splice site of {region.details.name()}")
    }

    kept += 1
  }

  @followed_by(take outcome.after, Entry { effect: outcome.effect, summary: remarks.join("; ") })
}

// A flip is listed, because the positions in later entries count from the other end.
pub fn Revision.flipped(self) -> Revision {
  claim result.gene == @gene.flipped() and lists_one_more_as(self, result, :harmless)

  @followed_by(@gene.flipped(), Entry {
    effect: :harmless,
    summary: "flipped to the opposite strand",
  })
}

pub fn Revision.with_label(self, region: Label, code: Code) -> Revision {
  claim succeeds == region.fits(@gene.letters.size)
  claim if succeeds {
    result.gene.letters == @gene.letters
      and result.gene.labels == @gene.labels + [region]
      and lists_one_more_as(
        self,
        result,
        if region.is_coding() { :changes_protein } else { :harmless },
      )
  }

  var next = copy @gene
  next.insert_label(next.labels.size, region)
  @followed_by(next, Entry {
    effect: effect.of_relabeling(none, region, @gene.letters, code),
    summary: "labeled {describe(region)}",
  })
}

pub fn Revision.without_label(self, index: Size, code: Code) -> Revision {
  require index < @gene.labels.size

  claim result.gene.letters == @gene.letters
  claim result.gene.labels == @gene.labels[..index] + @gene.labels[index + 1..]
  claim lists_one_more_as(
    self,
    result,
    if @gene.labels[index].is_coding() { :changes_protein } else { :harmless },
  )

  region = @gene.labels[index]
  var next = copy @gene
  next.remove_label(index)
  @followed_by(next, Entry {
    effect: effect.of_relabeling(region, none, @gene.letters, code),
    summary: "unlabeled {describe(region)}",
  })
}

pub fn Revision.relabeled(self, index: Size, region: Label, code: Code) -> Revision {
  require index < @gene.labels.size

  spec verdict = effect.of_relabeling(@gene.labels[index], region, @gene.letters, code)
  claim succeeds == region.fits(@gene.letters.size)
  claim if succeeds {
    result.gene.letters == @gene.letters
      and result.gene.labels == @gene.labels.with_item_at(index, result.gene.labels[index])
      and result.gene.labels[index].pieces == region.pieces
      and lists_one_more_as(self, result, verdict)
  }

  // A recorded translation stays only with the protein that it recorded.
  claim if succeeds {
    result.gene.labels[index].details.value
      == if effect.code_alike(@gene.labels[index], region, @gene.letters, code) {
        region.details.value
      } else {
        region.details.without("translation")
      }
  }

  earlier = @gene.labels[index]
  var next = copy @gene
  next.remove_label(index)
  next.insert_label(index, region)

  own_effect = effect.of_relabeling(earlier, region, @gene.letters, code)
  if own_effect is not :harmless {
    next.set_details(index, region.details.without("translation"))
  }

  @followed_by(next, Entry {
    effect: own_effect,
    summary: "{describe(earlier)} is now {describe(region)}",
  })
}

fn describe(region: Label) -> Text { "{region.details.title()} at {region.place()}" }
