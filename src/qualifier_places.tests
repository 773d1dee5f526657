// A place in a qualifier, from the file that it's read from, through edits, to the one that's
// saved.
import ./actions { Action, Step, editing, perform }
import ./dna
import ./editor { Editor }
import ./genbank
import ./label { Label }
import ./samples { region, standard_code }

fn opened(text: Str) -> Editor { Editor.new(genbank.parse(text).revision, standard_code) }

fn Editor.saved(self) -> Text {
  genbank.format(genbank.Header { name: "test" }, @revision.value)
}

// The qualifiers of every label, as a save writes them.
fn Editor.saved_qualifiers(self) -> List<Text> {
  genbank.parse(@saved()).revision.gene.labels
    .flat_map(region => copy region.details.qualifiers)
    .map(qualifier => "/{qualifier.key}={qualifier.value else ""}")
}

test "a position in /transl_except follows its letters, and goes with them" {
  var editor = opened(samples.file_with(["/transl_except=(pos:10..12,aa:Sec)"]))
  for _ in 0..2 { editor.type_letter(:a) }
  expect editor.saved_qualifiers() == ["/transl_except=(pos:12..14,aa:Sec)"]
  expect samples.protein(editor.revision.gene) == "MA*KG*"
  editor.flip()
  expect editor.saved_qualifiers() == ["/transl_except=(pos:complement(13..15),aa:Sec)"]
  editor.flip()
  expect editor.saved_qualifiers() == ["/transl_except=(pos:12..14,aa:Sec)"]

  editor.move_to(11)
  for _ in 0..3 { editor.delete_forward() }
  expect editor.saved_qualifiers().is_empty()
  expect editor.undo() and editor.saved_qualifiers() == ["/transl_except=(pos:12..14,aa:Sec)"]
}

// Two editors that are given the same keys. One has places in the qualifiers of a label that covers
// every letter, and the other has labels at those places.
type Twins { qualified: Editor, labeled: Editor }

// The text on either side of each place.
const around_places = [
  ("/transl_except=(pos:", ",aa:Sec)"),
  ("/anticodon=(pos:", ",aa:Leu,\nseq:taa)"),
  (`/transl_except="(aa:TERM, pos: `, ` )"`),
]

fn Twins.new(places: [Text]) -> Twins {
  var qualifiers = List<Text>(), labels: List<Label> = [samples.region("CDS", "all", "1..30")]
  for index, place in places {
    (before, after) = around_places[index]
    qualifiers.push("{before}{place}{after}")
    labels.push(samples.region("exon", "{index}", place))
  }

  qualified = opened(
    samples.file_with(qualifiers)
      .replace(" 4..21\n", " 1..30\n")
      .replace("24 bp", "30 bp")
      .replace("//", "gattac\n//")
  )
  twin = samples.gene_with(dna.spell(qualified.revision.gene.letters), labels)
  Twins { qualified, labeled: editing(twin) }
}

fn Twins.check(edit self, action: Action) {
  expect perform(edit @qualified, action) == perform(edit @labeled, action)
  expect @qualified.saved_qualifiers() == @labeled.revision.gene.labels.filter_map(region => {
    (before, after) = around_places[try region.details.name().to_int()]
    "{before}{region.place()}{after}"
  })
}

test "a place in a qualifier is saved where a label at that place would be" (
  places: [samples.AnyRegion; 3],
  actions: List<Action>,
) {
  var twins = Twins(places.map(region => region.to_label().place()))
  for action in actions {
    // The twins have different labels, so these wouldn't act on the same one.
    if action is :add_label(_, _) | :move_label(_, _) | :remove_label(_) { continue }
    twins.check(action)
  }
}

fn check_every_run(before: Twins, depth: Int) {
  if depth == 0 { return }

  for step in [Step.letter(:g), Step.backspace, Step.delete, Step.toggle] {
    var after = copy before
    after.check(:key(step))
    check_every_run(after, depth - 1)
  }
}

test "a place in a qualifier follows every short run of keys as a label does" {
  var twins = Twins(["10..12", "complement(join(14,16..17))", "19"])
  twins.check(:key(:move(each(9..=19), false)))
  check_every_run(twins, 4)
}

test "a place in a qualifier stays open as a label does" {
  var twins = Twins(["join(<3..4,12..>14)", "complement(join(<3..4,12..>14))"])
  for step in [Step.move(each(1, 10), false), Step.move(each(6, 16), true), Step.delete] {
    twins.check(:key(step))
  }
}

test "a place is saved as it was written, if it's where it was or can't be read" {
  (place, moved) = each(
    ("10..10", "12"),
    ("010 .. 012", "12..14"),
    ("join(10..12)", "12..14"),
    ("join(7..8,\n12)", "join(9..10,14)"),
    ("join(complement(12),complement(7..8))", "complement(join(9..10,14))"),
    ("order(7,<10..>12)", "order(9,<12..>14)"),
    ("7..8,12", "join(9..10,14)"),
    ("", ""),
    ("12..10", "12..10"),
    ("10^11", "10^11"),
    ("23..25", "23..25"),
    ("join(10..12", "join(10..12"),
    ("J00194.1:10..12", "J00194.1:10..12"),
    ("join(10..11,J00194.1:1)", "join(10..11,J00194.1:1)"),
  )
  others: List<Text> = [`/note="(pos:10..12,aa:Sec)"`, "/anticodon=(10..12)", "/anticodon=pos:"]
  written = others + ["/transl_except=(pos:{place},aa:Sec)"]
  var editor = opened(samples.file_with(written))
  for _ in 0..2 { editor.flip() }
  expect editor.saved_qualifiers() == written

  editor.move_to(22)
  editor.paste([:a, :a])
  expect editor.saved_qualifiers() == written

  editor.move_to(0)
  editor.paste([:a, :a])
  expect editor.saved_qualifiers() == others + ["/transl_except=(pos:{moved},aa:Sec)"]
}
