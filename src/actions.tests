// Drives an Editor with no screen, by values that a test can list or generate.
import ./change { Change }
import ./dna { Base }
import ./editor { Editor }
import ./gene { Gene }
import ./label { Label }
import ./revision { Revision }
import ./samples { standard_code }

pub fn editing(shown: Gene) -> Editor { Editor.new(Revision { gene: shown }, standard_code) }

pub fn opsin_at(position: Size) -> Editor {
  var editor = editing(samples.opsin())
  editor.move_to(position)
  editor
}

pub type Position = Int where -1 <= it <= 30
pub type Step = move(Position, selects: Bool) | letter(Base) | backspace | delete | toggle

pub fn follow(edit editor: Editor, step: Step) {
  match step {
    :move(position, selects) => editor.move_to(position, selects)
    :letter(base) => editor.type_letter(base)
    :backspace => editor.delete_backward()
    :delete => editor.delete_forward()
    :toggle => editor.toggle_overwriting()
  }
}

// All that can be done to an editor, on few enough places that the actions meet.
pub type Action =
  | key(Step)
  | paste(List<Base>)
  | take_difference(start: u8, removed: u8, letter: Base)
  | flip
  | add_label(is_coding: Bool, start: u8)
  | move_label(index: u8, start: u8)
  | remove_label(index: u8)
  | undo
  | redo

// Returns false if there's nothing for the action to act on.
pub fn perform(edit editor: Editor, action: Action) -> Bool {
  (length, count) = (editor.length(), editor.revision.gene.labels.size)
  match action {
    :key(step) => follow(edit editor, step)
    :paste(letters) => editor.paste(letters)
    :take_difference(start, removed, letter) => {
      first = start % (length + 1)
      change = Change { start: first, end: min(first + removed % 4, length), letters: [letter] }
      editor.take_differences([change])
    }
    :flip => editor.flip()
    :add_label(is_coding, start) if length > 0 =>
      editor.add_label(label_at(start, length, is_coding))
    :move_label(index, start) if count > 0 =>
      editor.replace_label(index % count, label_at(start, length, is_coding: true))
    :remove_label(index) if count > 0 => editor.remove_label(index % count)
    :add_label(_, _) | :move_label(_, _) | :remove_label(_) => return false
    :undo => return editor.undo()
    :redo => return editor.redo()
  }

  true
}

fn label_at(start: u8, length: Size, is_coding: Bool) -> Label {
  first = start % length + 1
  kind = if is_coding { "CDS" } else { "exon" }
  samples.region(kind, "new", "{first}..{min(first + 5, length)}")
}
