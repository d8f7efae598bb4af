// Writes the updated copy of the thesis. No file is ever replaced, since it may be the original, or
// an earlier copy that the author has begun to correct by hand.
import io

pub data File { name: Text, text: Text }

pub type Refusal = same_name(Text) | exists(Text) | bad_name(Text)

// A file below the working folder keeps its path, so that \input still finds it.
pub fn name_for(path: Str) -> Text {
  parts = path.split('/').filter(part => part is not "" | ".")
  if path.starts_with("/") or parts.has("..") {
    path.cut_last('/').1 else path
  } else {
    parts.join("/")
  }
}

// Looks at every name first, so that a refusal writes nothing. A file that already holds the right
// text is left alone, which lets a run that was cut short be repeated.
pub fn write(folder: Path, copies: [File]) {
  claim never uses files except [files.read, io.make_folders, io.save_new, io.sync, io.sync_parent]
  claim before io.save_new(saved_at, saved, _) {
    any file in copies {
      saved == file.text.bytes and folder.inside(file.name) == saved_at
    }
  }

  var names = Set<Text>(), missing = Set<Size>()
  for at, file in copies {
    if not names.add(file.name) { fail Refusal.same_name(file.name) }
    path = place(folder, file.name)
    if not io.exists(path) {
      missing.add(at)
    } else if io.read(path) != file.text.bytes {
      fail Refusal.exists(file.name)
    }
  }

  io.make_folders(folder)
  for at, file in copies {
    if file.name.cut_last('/') is (parent, some(_)) { io.make_folders(place(folder, parent)) }
    path = place(folder, file.name)
    if missing.has(at) {
      io.save_new(path, file.text)
    } else {
      // The run that wrote it may have failed before it reached the disk.
      io.sync(path)
      io.sync_parent(path)
    }
  }
}

fn place(folder: Path, name: Str) -> Path { folder.inside(name) else fail Refusal.bad_name(name) }
