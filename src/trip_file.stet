// Keeps the text in its file, without overwriting what someone else has put there.
import io

pub type Changed {}

// `contents` is what the file held when it was last read or saved. `text` is the same, as the
// editor has it.
pub type TripFile { contents: Frozen<Text>, pub readonly text: Frozen<Text> }

pub fn TripFile.of(contents: Str) -> TripFile {
  text = contents.trim_prefix("\u{feff}").replace("\r\n", "\n")
  TripFile { contents: Frozen.of(copy contents), text: Frozen.of(text) }
}

// A file that's missing is a new trip, and isn't made until something is typed.
pub fn open(path: Path) -> TripFile {
  TripFile.of(io.read_text(path) catch io.Error { reason: :missing, .. } { "" })
}

// Whether the file has this text now. One that can't be read doesn't, and a save will say why.
pub fn has_text(path: Path, text: Str) -> Bool {
  contents = io.read_text(path) catch _ { return false }
  contents == text or TripFile.of(contents).holds(text)
}

// Whether it had this text when it was last read or saved.
pub fn TripFile.holds(self, text: Str) -> Bool { @text[..] == text }

// Fails with Changed if the file has been edited elsewhere, unless it's told to overwrite that.
pub fn TripFile.save(edit self, path: Path, text: Frozen<Text>, overwrites: Bool = false) {
  io.update(path, wait: 2s, f: found => {
    // A save that was reported as failed may still have been made.
    is_ours = found is none or found == @contents.bytes or found == text.bytes
    if not (is_ours or overwrites) { fail Changed {} }
    copy text.bytes
  })

  self = TripFile { contents: text, text }
}
