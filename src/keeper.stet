// Keeps the manuscript in the file that the player named.
import io
import ./manuscript
import ./night { Night }

pub type Keeper {
  path: Path?,              // With none, it reads and writes nothing.
  contents: List<u8> = [],  // What it last read or wrote there.
}

pub fn Keeper.new(take path: Path?) -> Keeper { Keeper { path } }

// Returns none if the file has no night in it yet.
pub fn Keeper.load(edit self) -> Night? {
  claim never uses files except [files.read, io.open_to_write]

  path = try @path
  stat = try io.stat(path)
  if stat.kind is :folder { fail io.error(path, :is_folder) }

  // A pipe or a device can't keep a manuscript, and reading one might never end.
  if stat.kind is not :file { fail io.error(path, :not_file) }
  @contents = io.read(path)
  night = try manuscript.read(@contents)

  // It's better to learn now that the file is read-only than after writing a scene.
  _ = io.open_to_write(path, create: false)
  night
}

// Whatever stops it, the file has all of the old manuscript or all of the new.
pub fn Keeper.save(edit self, night: Night) {
  claim never uses files except [io.update]
  claim if old @path is none { io.update never called }

  path = @path else return
  contents = manuscript.write(night).into_bytes()
  io.update(path, found => {
    // Saving over the work of an editor or a second game would erase it.
    if found is some(theirs) and theirs != @contents { fail io.error(path, :changed) }
    contents
  })

  @contents = contents
}
