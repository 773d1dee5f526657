// These tests run the real main on a simulated machine.
import extra/tui
import server/scenarios {
  CommandResult, HostProcess, becomes_true, main_host, read_file, run_command, start_command,
  write_file,
}
import ./genbank
import ./keystrokes {
  ctrl_c, ctrl_d, ctrl_e, ctrl_g, ctrl_l, ctrl_q, ctrl_r, ctrl_s, ctrl_t, ctrl_z, go_to,
}
import ./samples { database, example }

const readme: Str = embed "../README.md"
const mitochondrial_table: Str = embed "../tables/vertebrate-mitochondrial.txt"
const leave_screen = "\x1b[?1049l"

fn with_machine(scene: fn()) {
  scenarios.run(main, autostart: false, files: [("opsin.gb", example), ("list.txt", "milk")], scene)
}

fn screen(process: HostProcess) -> Text {
  var pane = tui.Pane.new(80, 24, 0)
  _ = pane.push(process.terminal_output().bytes)
  pane.frame(0).text()
}

// Types the keys, and waits for the screen to show the text.
fn press(process: HostProcess, keys: Str, expected: Str) {
  process.type_text(keys)
  _ = becomes_true(5s, () => screen(process).contains(expected))
  expect screen(process).contains(expected)
}

fn start(arguments: Str) -> HostProcess { start_command(arguments, has_terminal: true) }

test "a file opens with its protein showing" with scenarios {
  with_machine(() => {
    process = start("opsin.gb")
    press(process, "", "[M][A][E][E][W]")
    process.type_text(ctrl_q)
    expect process.wait_for_exit(5s) == 0
  })
}

fn is_in_readme(lines: [Str]) -> Bool {
  readme.contains("```\n{lines.map(line => line.trim_end()).join("\n")}\n```")
}

test "README.md's examples run as shown" with scenarios {
  with_machine(() => {
    write_file("my-opsin.gb", example)
    first = start("my-opsin.gb")
    press(first, go_to(57) + "\tC", "T to C at 57")
    expect is_in_readme(screen(first).lines()[..6]) and is_in_readme(screen(first).lines()[20..21])
    first.type_text(ctrl_s + ctrl_q)
    expect first.wait_for_exit(5s) == 0
    saved = read_file("my-opsin.gb") else ""
    expect is_in_readme(saved.lines()[3..4]) and not saved.contains("/translation")

    second = start("my-opsin.gb --reference opsin.gb")
    press(second, "", "1 difference")
    expect is_in_readme(screen(second).lines()[..4])
    press(second, ">" + ctrl_t, "0 differences")
    second.type_text(ctrl_s + ctrl_q)
    expect second.wait_for_exit(5s) == 0
    expect saved_edits("my-opsin.gb")[1..] == ["C to T at 57; LWS S10F"]
  })
}

test "it says why it can't start" with scenarios {
  with_machine(() => {
    expect run_command("list.txt") == CommandResult {
      exit_code: 1,
      stderr: "gene-edit: list.txt: line 1: a GenBank file begins with LOCUS, a name and a length in bp\n",
    }

    expect run_command("opsin.gb").stderr.contains("can't use the terminal")
    expect run_command("opsin.gb --table list.txt").stderr
      == "gene-edit: list.txt: milk isn't a triplet of A, C, G and T\n"
    expect run_command("new.gb --from list.txt").stderr
      == "gene-edit: list.txt: 'i' isn't a DNA letter\n"
    write_file("two.fa", ">a\nATG\n>b\nATG\n")
    expect run_command("new.gb --from two.fa").stderr
      == "gene-edit: two.fa: it holds more than one sequence\n"
    write_file("short.txt", "ATG M")
    expect run_command("opsin.gb --table short.txt").stderr
      == "gene-edit: short.txt: AAA is missing\n"
    expect run_command("new.gb --from no.fa").stderr == "gene-edit: no.fa: no such file\n"
    expect run_command("opsin.gb --from list.txt").stderr.contains("only starts a new file")
    expect run_command("").exit_code == 2
  })
}

fn saved_edits(path: Str) -> List<Text> {
  genbank.parse(read_file(path) else "").revision.entries.map(line => line.summary)
}

test "a new sequence is saved with its edits, and opens again" with scenarios {
  with_machine(() => {
    first = start("new.gb")
    press(first, "", "This is a new file.")
    press(first, "atg" + ctrl_s, "Saved.")
    first.type_text(ctrl_q)
    expect first.wait_for_exit(5s) == 0

    second = start("new.gb")
    press(second, "c" + ctrl_q, "Your edits aren't saved")
    second.type_text("s")
    expect second.wait_for_exit(5s) == 0
    expect (read_file("new.gb") else "").contains("        1 catg\n")
    expect saved_edits("new.gb") == ["inserted ATG at 1", "inserted C at 1"]
  })
}

test "a database's record opens with no warning, and a save keeps its other lines" with scenarios {
  text = database.replace("transl_table=1", each("transl_table=1", "transl_table=11"))
  with_machine(() => {
    write_file("lws.gb", text)
    process = start("lws.gb")
    press(process, "", ".[D][S][N][D]")
    press(process, "", "^S save")
    press(process, "\tt" + ctrl_s, "Saved.")
    expect read_file("lws.gb") == text
      .replace(" 1 cgat", " 1 tgat")
      .replace("\nFEATURES", "\nCOMMENT     Edit (harmless): C to T at 1\nFEATURES")
  })
}

test "a new entry goes after the last one's comment, and undo takes it out again" with scenarios {
  with_machine(() => {
    first = start("opsin.gb")
    press(first, go_to(5) + "A" + ctrl_s, "Saved.")
    first.type_text(ctrl_q)
    expect first.wait_for_exit(5s) == 0

    (confirmed, checked) = ("            Confirmed.\n", "COMMENT     Checked.\n")
    annotated = (read_file("opsin.gb") else "").replace("A at 5\n", "A at 5\n{confirmed}{checked}")
    expect annotated.contains(checked)
    write_file("opsin.gb", annotated)

    second = start("opsin.gb")
    press(second, ctrl_z, "There's nothing to undo.")
    press(second, ctrl_r + ctrl_s, "Saved.")
    flip = "COMMENT     Edit (harmless): flipped to the opposite strand\n"
    above_features = annotated.cut_text("FEATURES").0.replace(checked, flip + checked)
    expect (read_file("opsin.gb") else "").starts_with("{above_features}FEATURES")
    press(second, ctrl_z, "unsaved")
    press(second, ctrl_s, "Saved.")
    expect read_file("opsin.gb") == annotated
  })
}

test "quitting asks first, even when the change is an undo after a save" with scenarios {
  key = each(ctrl_q, ctrl_c)
  with_machine(() => {
    process = start("opsin.gb")
    press(process, "a" + ctrl_s + ctrl_z + key, "Your edits aren't saved")
    process.type_text("x")
    expect process.wait_for_exit(5s) == 0
    expect saved_edits("opsin.gb") == ["inserted A at 1"]
  })
}

test "Ctrl-Z never leaves the screen, and undoes only where its result can be seen" with scenarios {
  (keys, title, undoes) = each(
    (ctrl_l, "Labels", true),
    (ctrl_e, "Edits", true),
    (ctrl_l + "e", "Codes for a protein", false),
    (ctrl_g, "Go to position", false),
    ("?", "Keys", false),
    (ctrl_q, "Your edits aren't saved", false),
    (ctrl_s, "has changed the file", false),
  )
  with_machine(() => {
    process = start("opsin.gb")
    press(process, "a", "unsaved")
    write_file("opsin.gb", "someone else's work")
    press(process, keys, title)
    process.type_text(ctrl_z)
    scenarios.wait(1s)
    expect not process.terminal_output().contains(leave_screen)
    expect screen(process).contains(title) and screen(process).contains("unsaved") != undoes
  })
}

test "Ctrl-S saves from either list" with scenarios {
  list = each(ctrl_l, ctrl_e)
  with_machine(() => {
    press(start("opsin.gb"), "a" + list + ctrl_s, "Saved.")
    expect saved_edits("opsin.gb") == ["inserted A at 1"]
  })
}

test "a full disk leaves the old file whole, and the editor open" with scenarios {
  with_machine(() => {
    process = start("opsin.gb")
    press(process, "a", "unsaved")
    main_host().edit_disk(disk => { disk.free_bytes = 0 })
    press(process, ctrl_q + "s", "Not saved")
    expect process.exit_code() is none and read_file("opsin.gb") == example
  })
}

test "of two editors that save at once, one is asked before it overwrites" with scenarios {
  with_machine(() => {
    editors = [start("opsin.gb"), start("opsin.gb")]
    press(editors[0], "a", "unsaved")
    press(editors[1], "c", "unsaved")
    simulate(only: [], () => {
      for process in editors { process.type_text(ctrl_s) }
      scenarios.wait(10s)
    })

    asked = editors.find_where(process => screen(process).contains("has changed the file"))
    loser = asked else panic("neither editor was asked")
    expect saved_edits("opsin.gb") == ["inserted {["A", "C"][1 - loser]} at 1"]
    press(editors[loser], "o", "Saved.")
    expect saved_edits("opsin.gb") == ["inserted {["A", "C"][loser]} at 1"]
  })
}

test "whatever fails during a save, the file is the old one or the new one" with scenarios {
  with_machine(() => {
    process = start("opsin.gb")
    press(process, "a", "unsaved")
    simulate(() => {
      process.type_text(ctrl_s)
      scenarios.wait(10s)
    })

    expect read_file("opsin.gb") == example or saved_edits("opsin.gb") == ["inserted A at 1"]
  })
}

test "a supplied table is used, and a file that needs one says so" with scenarios {
  with_machine(() => {
    write_file("table.txt", mitochondrial_table)
    write_file(
      "mt.gb",
      example.replace("atatggccga", "atatgtgaga").replace("codon_start=1", "transl_table=2"),
    )
    expect run_command("mt.gb") == refusal_of_code("2")
    supplied = start("mt.gb --table table.txt")
    press(supplied, "", "[M][W][E]")

    // TGA and TGG are synonyms only in the table that was supplied.
    press(supplied, go_to(18) + "\tg", "harmless         A to G at 18")
  })
}

test "a file in another genetic code opens only with a table" with scenarios {
  with_machine(() => {
    write_file("table.txt", mitochondrial_table)
    write_file("mt.gb", samples.file_with(["/transl_table=2"]))
    expect start("mt.gb").wait_for_exit(5s) == 1
    expect run_command("mt.gb") == refusal_of_code("2")

    supplied = start("mt.gb --table table.txt")
    press(supplied, go_to(11) + "\ta", "changes protein  G to A at 11; CDS W3*")

    write_file("plastid.gb", samples.file_with(["/transl_table=11"]))
    press(start("plastid.gb"), "", "[M][A][*][K][G][*]")
  })
}

test "without a table, a file opens just if every code that it names is standard" with scenarios {
  // The second code is on the same label, on another coding region, or on a label that isn't one.
  between = each("", "\n     CDS             1..6", "\n     gene            1..6")
  (margin, quote) = (" ".repeat(21), each("", `"`))
  numbers = ["1", "11", "2", "12", "111"]
  with_machine(() => {
    for first in numbers {
      for second in numbers {
        more = "{between}\n{margin}/transl_table={quote}{second}{quote}\nORIGIN"
        write_file("mt.gb", samples.file_with(["/transl_table={first}"]).replace("\nORIGIN", more))
        if [first, second].first_where(number => number is "2" | "12" | "111") is some(other) {
          expect run_command("mt.gb") == refusal_of_code(other)
        } else {
          press(start("mt.gb"), "", "^S save")
        }
      }
    }
  })
}

fn refusal_of_code(number: Str) -> CommandResult {
  CommandResult {
    exit_code: 1,
    stderr: "gene-edit: mt.gb: it names genetic code {number}, so supply that code with --table\n",
  }
}

test "a FASTA file starts a new file, which is unsaved until it's saved" with scenarios {
  with_machine(() => {
    write_file("read.fa", ">a read\nATGGCN\n")
    process = start("new.gb --from read.fa")
    press(process, "", "unsaved")
    press(process, ctrl_s, "Saved.")
    expect (read_file("new.gb") else "").contains(" 1 atggcn\n")
  })
}

test "after a hangup or a signal, unsaved work is kept in a new file" with scenarios {
  is_hangup = each(true, false)
  with_machine(() => {
    for letter in ["a", "c"] {
      process = start("opsin.gb")
      press(process, letter, "unsaved")
      process.signal(if is_hangup { :hup } else { :term })
      expect process.wait_for_exit(10s) == (if is_hangup { 129 } else { 143 })
    }

    expect read_file("opsin.gb") == example
    expect saved_edits("unsaved-genes/1.gb") == ["inserted A at 1"]
    expect saved_edits("unsaved-genes/2.gb") == ["inserted C at 1"]
  })
}

test "if unsaved work can't be kept after a signal, it says so" with scenarios {
  with_machine(() => {
    process = start("opsin.gb")
    press(process, "a", "unsaved")
    main_host().edit_disk(disk => { disk.free_bytes = 0 })
    process.signal(:term)
    expect process.wait_for_exit(10s) == 143 and read_file("opsin.gb") == example
    expect screen(process).contains("gene-edit: your unsaved edits couldn't be kept")
  })
}

test "a file can be its own reference, which a save doesn't change" with scenarios {
  with_machine(() => {
    process = start("opsin.gb --reference opsin.gb")
    press(process, "", "0 differences, 1..340")
    press(process, go_to(57) + "\tc" + ctrl_s, "Saved.")
    press(process, "", "1 difference, 1..340")
    expect saved_edits("opsin.gb") == ["T to C at 57; LWS F10S"]

    // The list of differences takes, undoes and saves.
    press(process, ctrl_d + ctrl_t, "There are no differences.")
    press(process, ctrl_z, "1 difference, 1..340")
    press(process, ctrl_t + ctrl_s, "Saved.")
    expect saved_edits("opsin.gb") == ["T to C at 57; LWS F10S", "C to T at 57; LWS S10F"]
  })
}

test "a reference that can't be used is refused by name" with scenarios {
  (text, reason) = each(
    ("", "it has no letters"),
    (">nothing\n", "it has no letters"),
    ("LOCUS       none 0 bp\nORIGIN\n//\n", "it has no letters"),
    ("A".repeat(20_001), "it has 20,001 letters, and a reference may have 20,000"),
    (">a\nATG\n>b\nATG\n", "it holds more than one sequence"),
    (example + example, "line 23: the file goes on after its first record"),
    ("milk", "'i' isn't a DNA letter"),
  )
  with_machine(() => {
    expect run_command("opsin.gb --reference ref.fa")
      == CommandResult { exit_code: 1, stderr: "gene-edit: ref.fa: no such file\n" }
    write_file("ref.fa", text)
    expect run_command("opsin.gb --reference ref.fa")
      == CommandResult { exit_code: 1, stderr: "gene-edit: ref.fa: {reason}\n" }
  })
}

test "a reference opens with 20,000 letters, or in another genetic code" with scenarios {
  text = each("A".repeat(20_000), samples.file_with(["/transl_table=2"]))
  with_machine(() => {
    write_file("ref.txt", text)
    press(start("new.gb --reference ref.txt"), "aaa", "0 differences, ")
  })
}

test "comparing changes no file, and leaves nothing to save" with scenarios {
  with_machine(() => {
    known = example.replace("tttcagttgc", "tttcagctgc")
    write_file("ref.gb", known)
    process = start("opsin.gb --reference ref.gb")
    press(process, ctrl_t + "><" + ctrl_d, "T to C at 57; LWS F10S")
    press(process, "\r", "at 57 of 340")
    process.type_text(ctrl_q)
    expect process.wait_for_exit(5s) == 0
    expect read_file("opsin.gb") == example and read_file("ref.gb") == known
  })
}
