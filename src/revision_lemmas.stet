// Facts about lists of labels, for the proof of Revision.edited.
part of revision

proof fn moved_labels(labels: [Label], patch: Patch) {
  claim labels.map(region => region.after(patch)).filter(region => region.pieces.size > 0)
    == labels
      .filter(region => region.after(patch).pieces.size > 0)
      .map(region => region.after(patch))
}

proof fn next_one_left(labels: [Label], patch: Patch, at: Int) {
  require 0 <= at < labels.size

  spec left = labels.filter(region => region.after(patch).pieces.size > 0)
  spec kept = labels[..at].filter(region => region.after(patch).pieces.size > 0).size
  claim if labels[at].after(patch).pieces.size > 0 { kept < left.size and left[kept] == labels[at] }
}

proof fn coding_regions_stay(labels: [Label], patch: Patch) {
  require every region in labels {
    if region.is_coding() { region.after(patch).pieces.size > 0 }
  }

  claim labels
      .filter(region => region.after(patch).pieces.size > 0)
      .filter(region => region.is_coding())
    == labels.filter(region => region.is_coding())
}

proof fn same_proteins(was: [Label], before: [Base], now: [Label], after: [Base], code: Code) {
  require was.size == now.size
  require every i, region in was {
    region.fits(before.size)
      and now[i].fits(after.size)
      and now[i].is_coding() == region.is_coding()
      and if region.is_coding() { now[i].protein(after, code) == region.protein(before, code) }
  }

  claim proteins(now, after, code) == proteins(was, before, code)

  if was.size > 0 {
    same_proteins(was[..was.size - 1], before, now[..was.size - 1], after, code)
  }
}

proof fn fits_without(details: label.Details, key: Str, length: Size) {
  require details.fits(length)

  claim details.without(key).fits(length)
}
