// Facts about lists of labels, for the proof of Revision.edited.
part of revision

proof fn moved_labels(labels: [Label], patch: Patch) {
  claim labels.map(region => region.after(patch)).filter(region => region.pieces.size > 0)
    == labels
      .filter(region => region.after(patch).pieces.size > 0)
      .map(region => region.after(patch))
}

proof fn fates_line_up(
  fates: [Fate],
  labels: [Label],
  patch: Patch,
  before: [Base],
  after: [Base],
  code: Code,
) {
  require fates.size == labels.size
  require every i, region in labels {
    effect.is_fate_of(fates[i], region, patch, before, after, code)
  }

  spec fates_left = fates.filter(fate => fate is not :gone(_))
  spec left = labels.filter(region => region.after(patch).pieces.size > 0)
  claim fates_left.size == left.size
  claim every i, region in left {
    effect.is_fate_of(fates_left[i], region, patch, before, after, code)
  }

  if fates.size > 0 {
    fates_line_up(fates[..fates.size - 1], labels[..fates.size - 1], patch, before, after, code)
  }
}

proof fn coding_regions_stay(labels: [Label], patch: Patch) {
  require every region in labels {
    if region.is_coding() { region.after(patch).pieces.size > 0 }
  }

  claim labels
      .filter(region => region.after(patch).pieces.size > 0)
      .filter(region => region.is_coding())
    == labels.filter(region => region.is_coding())
}

proof fn same_proteins(was: [Label], before: [Base], now: [Label], after: [Base], code: Code) {
  require was.size == now.size
  require every i, region in was {
    region.fits(before.size)
      and now[i].fits(after.size)
      and now[i].is_coding() == region.is_coding()
      and if region.is_coding() { now[i].protein(after, code) == region.protein(before, code) }
  }

  claim proteins(now, after, code) == proteins(was, before, code)

  if was.size > 0 {
    same_proteins(was[..was.size - 1], before, now[..was.size - 1], after, code)
  }
}
