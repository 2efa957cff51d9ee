// Keeps the manuscript in the file that the player named.
import io
import ./manuscript
import ./night { Night }

// With no path, it reads and writes nothing.
pub type Keeper { path: Path? }

pub fn Keeper.new(take path: Path?) -> Keeper { Keeper { path } }

// Returns none if the file has no night in it yet.
pub fn Keeper.load(self) -> Night? {
  path = try @path
  contents = io.read(path) catch io.Error { reason: :missing, .. } { return none }
  night = try manuscript.read(contents)

  // It's better to learn now that the file is read-only than after writing a scene.
  _ = io.open_to_write(path, create: false)
  night
}

// Whatever stops it, the file has all of the old manuscript or all of the new.
pub fn Keeper.save(self, night: Night) {
  path = @path else return
  io.save(path, manuscript.write(night))
}
