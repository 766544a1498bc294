// These tests run the real main on a simulated machine, where waiting takes no time.
import tasks
import extra/tui
import server/scenarios {
  HostProcess, becomes_true, main_host, read_file, remove_file, run_command, start_command,
  write_file,
}

const porto = "Fly to Porto on 3 May 2027."
const quit = "\x11"

fn with_machine(scene: fn()) {
  scenarios.run(main, autostart: false, files: [("trip.txt", porto)], scene)
}

fn screen(editor: HostProcess) -> Text {
  var pane = tui.Pane.new(80, 24, 0)
  _ = pane.push(editor.terminal_output().bytes)
  pane.frame(0).text()
}

fn has_left_full_screen(editor: HostProcess) -> Bool {
  editor.terminal_output().contains("\x1b[?1049l")
}

// Types the keys, and waits for the screen to show the text.
fn press(editor: HostProcess, keys: Str, expected: Str) {
  editor.type_text(keys)
  expect becomes_true(5s, () => screen(editor).contains(expected))
}

fn open_editor(file: Str = "trip.txt") -> HostProcess {
  editor = start_command(file, has_terminal: true)
  press(editor, "", "quit")
  editor
}

test "a new trip is saved, and is there the next time" with scenarios {
  with_machine(() => {
    first = open_editor("new.txt")
    first.type_text("{porto}\rThree nights.{quit}")
    expect first.wait_for_exit(5s) == 0 and read_file("new.txt") == "{porto}\nThree nights."
    expect has_left_full_screen(first)
    press(open_editor("new.txt"), "", "Thu 6 May  Porto")
  })
}

test "the text is saved while it's typed" with scenarios {
  with_machine(() => {
    editor = open_editor()
    press(editor, " A night.", "1 night")
    _ = tasks.sleep(1s)
    editor.signal(:kill)
    expect read_file("trip.txt") == "{porto} A night."
  })
}

test "the last keys are saved after Ctrl-C or a signal" with scenarios {
  with_machine(() => {
    editor = open_editor()
    press(editor, " A night.", "1 night")
    match each(0..3) {
      0 => {
        editor.type_text("\x03")
        expect editor.wait_for_exit(5s) == 130
      }
      1 => editor.signal(:term)
      else => editor.signal(:hup)
    }

    expect editor.wait_for_exit(5s) is not none and read_file("trip.txt") == "{porto} A night."
    expect has_left_full_screen(editor)
  })
}

test "a file that's only looked at isn't rewritten" with scenarios {
  with_machine(() => {
    write_file("trip.txt", "{porto}\r\nA night.\r\n")
    editor = open_editor()
    editor.type_text(quit)
    expect editor.wait_for_exit(5s) == 0 and read_file("trip.txt") == "{porto}\r\nA night.\r\n"
  })
}

const two_lines = "Leave London on 3 May 2027 and fly to Porto.\nThree nights in Porto."
const three_lines = "{two_lines}\nFly home."

// An editor that has added the third line, and saved it.
fn editor_after_saving() -> HostProcess {
  write_file("trip.txt", two_lines)
  editor = open_editor()
  editor.type_text("\rFly home.")
  expect becomes_true(5s, () => read_file("trip.txt") == three_lines)
  editor
}

// What it wrote to the terminal once it had given the screen back.
fn last_words(editor: HostProcess) -> Text {
  (editor.terminal_output().cut_text("\x1b[?1049l").1 else "").replace("\r\n", "\n")
}

test "a file that's deleted after my last change is saved again when I quit" with scenarios {
  with_machine(() => {
    editor = editor_after_saving()
    remove_file("trip.txt")
    editor.type_text(quit)
    expect editor.wait_for_exit(5s) == 0 and read_file("trip.txt") == three_lines
  })
}

test "a file that's replaced after my last change is kept, and my text printed" with scenarios {
  with_machine(() => {
    editor = editor_after_saving()
    write_file("trip.txt", "other")
    editor.type_text(quit)
    expect editor.wait_for_exit(5s) == 1 and read_file("trip.txt") == "other"
    expect last_words(editor).contains(three_lines)
  })
}

test "a file that's only looked at isn't brought back" with scenarios {
  with_machine(() => {
    editor = open_editor()
    remove_file("trip.txt")
    editor.type_text(quit)
    expect editor.wait_for_exit(5s) == 0 and read_file("trip.txt") is none
  })
}

type Act = type_key | type_and_erase | lengthen | look | pause | delete | replace
type Acts = List<Act> where it.size <= 6

test "whatever becomes of the file, text that I changed ends up there or on the terminal" (
  acts: Acts,
  is_interrupted: Bool,
) with scenarios {
  with_machine(() => {
    write_file("trip.txt", "{porto} 2 nights.")
    editor = open_editor()
    var nights = 2, typed = "", is_changed = false, is_replaced = false
    for act in acts {
      match act {
        :type_key => {
          editor.type_text("!")
          typed.add("!")
        }
        :type_and_erase => editor.type_text("!\x7f")
        :lengthen => {
          editor.type_text("\x1b[17~")
          nights += 1
        }
        :look => editor.type_text("\t\x1b[Z")
        :pause => _ = tasks.sleep(1s)
        :delete => if read_file("trip.txt") is not none { remove_file("trip.txt") }
        :replace => write_file("trip.txt", "other")
      }

      if act is :type_key | :type_and_erase | :lengthen { is_changed = true }
      if act is :delete | :replace { is_replaced = act is :replace }
    }

    (text, left) = ("{porto} {nights} nights.{typed}", read_file("trip.txt"))
    editor.type_text(if is_interrupted { "\x03" } else { quit })
    is_printed = is_changed and is_replaced
    expect editor.wait_for_exit(5s) == if is_printed { 1 } else if is_interrupted { 130 } else { 0 }
    expect read_file("trip.txt") == if is_changed and not is_replaced { text } else { left }
    expect last_words(editor).contains(text) == is_printed
  })
}

test "text that's safe in its file needs no room on the disk to quit" with scenarios {
  with_machine(() => {
    editor = editor_after_saving()
    main_host().edit_disk(disk => disk.free_bytes = 0)
    editor.type_text(quit)
    expect editor.wait_for_exit(5s) == 0 and read_file("trip.txt") == three_lines
  })
}

test "of two editors on one file, one saves and the other is told" with scenarios {
  with_machine(() => {
    (first, second) = (open_editor(), open_editor())
    first.type_text(" One night.")
    second.type_text(" Two nights.")
    _ = tasks.sleep(3s)
    (loser, saved, other) = if screen(first).contains("Not saved") {
      (first, "Two nights.", "One night.")
    } else {
      (second, "One night.", "Two nights.")
    }

    expect screen(loser).contains("changed elsewhere")
      and read_file("trip.txt") == "{porto} {saved}"
    loser.type_text("\x0f")
    expect becomes_true(5s, () => read_file("trip.txt") == "{porto} {other}")
    expect becomes_true(5s, () => not screen(loser).contains("Not saved"))
  })
}

test "text that can't be saved is flagged, and printed at the end" with scenarios {
  with_machine(() => {
    editor = open_editor()
    main_host().edit_disk(disk => disk.free_bytes = 0)
    press(editor, " A night.", "Not saved")
    editor.type_text(quit)
    expect editor.wait_for_exit(5s) == 1 and read_file("trip.txt") == porto
    expect screen(editor).contains("{porto} A night.")
  })
}

test "a file that isn't text is left alone" with scenarios {
  with_machine(() => {
    write_file("photo", [0xff, 0xd8])
    result = run_command("photo")
    expect result.exit_code == 1 and result.stderr.contains("can't read the trip")
  })
}

test "it says so if there's no terminal" with scenarios {
  with_machine(() => {
    result = run_command("trip.txt")
    expect result.exit_code == 1 and result.stderr.contains("can't use the terminal")
  })
}

test "Ctrl-P writes the documents that --print prints" with scenarios {
  with_machine(() => {
    editor = open_editor()
    press(editor, " Two nights.\x10", "Wrote trip.plan.txt and trip.bookings.txt.")
    editor.type_text(quit)
    expect editor.wait_for_exit(5s) == 0

    (days, stays) = (run_command("trip.txt --print plan"), run_command("trip.txt --print bookings"))
    expect days.stdout.contains("Day 3: Wed 5 May 2027")
      and read_file("trip.plan.txt") == days.stdout
    expect stays.stdout.contains("Check-in") and read_file("trip.bookings.txt") == stays.stdout
  })
}

test "a document that can't be written or printed is reported" with scenarios {
  with_machine(() => {
    editor = open_editor()
    main_host().edit_disk(disk => disk.free_bytes = 0)
    press(editor, "\x10", "Can't write")
    expect run_command("missing.txt --print plan").exit_code == 1
  })
}
