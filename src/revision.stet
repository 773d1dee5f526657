// A gene together with the list of the edits that led to it.
import ./dna { Base }
import ./effect { Effect, Fate }
import ./entry { Entry }
import ./gene { Gene }
import ./genetic_code { Code, Residue }
import ./label { Label }
import ./patch { Patch, corrected }

part revision_lemmas

// Entries are shared, since undo keeps many revisions.
pub data Revision { gene: Gene, entries: List<Frozen<Entry>> = [] }

// The list of edits has gained one entry, and is otherwise as it was.
pub spec fn lists_one_more(before: Revision, after: Revision) -> Bool {
  after.entries.size == before.entries.size + 1 and before.entries.is_prefix_of(after.entries)
}

spec fn lists_one_more_as(before: Revision, after: Revision, verdict: Effect) -> Bool {
  lists_one_more(before, after) and after.entries[before.entries.size].effect == verdict
}

fn Revision.followed_by(self, take next: Gene, take line: Entry) -> Revision {
  Revision { gene: next, entries: @entries + [Frozen.of(line)] }
}

// Every protein that a gene codes for, in the order of its labels.
spec fn proteins(labels: [Label], letters: [Base], code: Code) -> [List<Residue>] {
  labels.filter(region => region.is_coding()).map(region => region.protein(letters, code))
}

// Whether a label has all that Label.after leaves it, less its translation if its protein changed.
spec fn has_true_details(
  now: Label,
  was: Label,
  patch: Patch,
  before: [Base],
  after: [Base],
  code: Code,
) -> Bool {
  now.details.value
    == if was.is_coding() and not effect.keeps_protein(was, patch, before, after, code) {
      was.after(patch).details.without("translation")
    } else {
      was.after(patch).details.value
    }
}

pub fn Revision.edited(self, patch: Patch, code: Code) -> Revision {
  require patch.end() <= @gene.letters.size

  claim lists_one_more_as(self, result, effect.apply(@gene, patch, code).effect)
  claim result.gene.letters == corrected(@gene.letters, @gene.letters.size, patch.changes)

  // Each label that's left is where the edit moved it, and has lost only a false translation.
  spec left = @gene.labels.filter(region => region.after(patch).pieces.size > 0)
  claim result.gene.labels.size == left.size
  claim every i, was in left {
    result.gene.labels[i].pieces == was.after(patch).pieces
      and has_true_details(
        result.gene.labels[i],
        was,
        patch,
        @gene.letters,
        result.gene.letters,
        code,
      )
  }

  // After all that's done to the labels, a harmless edit leaves the very same proteins.
  claim if result.entries[@entries.size].effect is :harmless {
    proteins(result.gene.labels, result.gene.letters, code)
      == proteins(@gene.labels, @gene.letters, code)
  } by {
    coding_regions_stay(@gene.labels, patch)
    prove every i, was in left { result.gene.labels[i].is_coding() == was.is_coding() }
    prove every i, was in left {
      if was.is_coding() {
        effect.keeps_protein(was, patch, @gene.letters, result.gene.letters, code)
      }
    }

    same_proteins(left, @gene.letters, result.gene.labels, result.gene.letters, code)
  }

  var outcome = effect.apply(@gene, patch, code)
  line = Entry { effect: outcome.effect, summary: entry.summary_of(patch, @gene, outcome) }
  proof moved_labels(@gene.labels, patch)
  proof fates_line_up(
    outcome.fates, @gene.labels, patch, @gene.letters, outcome.after.letters, code,
  )
  outcome.fates.retain(fate => fate is not :gone(_))
  @followed_by(without_false_translations(take outcome.after, outcome.fates), line)
}

// Once a protein has changed, the one that the file recorded is no longer true.
fn without_false_translations(take edited: Gene, fates: [Fate]) -> Gene {
  require fates.size == edited.labels.size

  claim result.letters == old edited.letters and result.labels.size == fates.size
  claim every i, was in old edited.labels {
    result.labels[i].pieces == was.pieces
      and result.labels[i].details.value
        == if fates[i] is :kept { was.details.value } else { was.details.without("translation") }
  }

  for index, fate in fates {
    if fate is not :kept { edited.drop_translation(index) }
  }

  edited
}

// A flip is listed, because the positions in later entries count from the other end.
pub fn Revision.flipped(self) -> Revision {
  claim result.gene == @gene.flipped() and lists_one_more_as(self, result, :harmless)

  @followed_by(@gene.flipped(), Entry {
    effect: :harmless,
    summary: "flipped to the opposite strand",
  })
}

pub fn Revision.with_label(self, region: Label, code: Code) -> Revision {
  claim succeeds == region.fits(@gene.letters.size)
  claim if succeeds {
    result.gene.letters == @gene.letters
      and result.gene.labels == @gene.labels + [region]
      and lists_one_more_as(
        self,
        result,
        if region.is_coding() { :changes_protein } else { :harmless },
      )
  }

  var next = copy @gene
  next.insert_label(next.labels.size, region)
  @followed_by(next, Entry {
    effect: effect.of_relabeling(none, region, @gene.letters, code),
    summary: "labeled {describe(region)}",
  })
}

pub fn Revision.without_label(self, index: Size, code: Code) -> Revision {
  require index < @gene.labels.size

  claim result.gene.letters == @gene.letters
  claim result.gene.labels == @gene.labels[..index] + @gene.labels[index + 1..]
  claim lists_one_more_as(
    self,
    result,
    if @gene.labels[index].is_coding() { :changes_protein } else { :harmless },
  )

  region = @gene.labels[index]
  var next = copy @gene
  next.remove_label(index)
  @followed_by(next, Entry {
    effect: effect.of_relabeling(region, none, @gene.letters, code),
    summary: "unlabeled {describe(region)}",
  })
}

pub fn Revision.relabeled(self, index: Size, region: Label, code: Code) -> Revision {
  require index < @gene.labels.size

  spec verdict = effect.of_relabeling(@gene.labels[index], region, @gene.letters, code)
  claim succeeds == region.fits(@gene.letters.size)
  claim if succeeds {
    result.gene.letters == @gene.letters
      and result.gene.labels == @gene.labels.with_item_at(index, result.gene.labels[index])
      and result.gene.labels[index].pieces == region.pieces
      and lists_one_more_as(self, result, verdict)
  }

  // A recorded translation stays only with the protein that it recorded.
  claim if succeeds {
    result.gene.labels[index].details.value
      == if effect.code_alike(@gene.labels[index], region, @gene.letters, code) {
        region.details.value
      } else {
        region.details.without("translation")
      }
  }

  earlier = @gene.labels[index]
  var next = copy @gene
  next.remove_label(index)
  next.insert_label(index, region)

  own_effect = effect.of_relabeling(earlier, region, @gene.letters, code)
  if own_effect is not :harmless { next.drop_translation(index) }

  @followed_by(next, Entry {
    effect: own_effect,
    summary: "{describe(earlier)} is now {describe(region)}",
  })
}

fn describe(region: Label) -> Text { "{region.details.title()} at {region.place()}" }
