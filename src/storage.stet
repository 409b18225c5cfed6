// Keeps the game in a folder. Each save replaces the one file there, whole or not at all. So a
// crash leaves the save before, and a file that doesn't read back can only be damaged.
import io
import ./game { Game }
import ./saved { Saved }
import ./weather { Weather }
import ./world { PackSize }

const file_name = "treehouse"

// The file has the players' keys.
const owner_only = 0o600

pub unique type Storage { folder: io.Folder, lock: io.Lock }

pub type StorageError = in_use(folder: Text) | damaged(file: Text)

pub StorageError is Shown {
  fn text(self) -> LogLine {
    match self {
      :in_use(folder) => "{folder} is in use by another server"
      :damaged(file) => "{file} is damaged, and has been left as it is"
    }
  }
}

// Creates the folder if need be, and keeps other servers out of it until the result is dropped.
pub fn Storage.open(path: Path) -> Storage {
  io.make_folders(path)
  folder = io.Folder.open_to_edit(path)
  lock = folder.lock(0s) catch io.Error { reason: :busy, .. } {
    fail StorageError.in_use(folder.name)
  }

  Storage { folder, lock }
}

// Returns the saved game, or a bare tree if nothing was ever saved here.
pub fn Storage.load(self, weather: Weather, pack_size: PackSize?) -> Game {
  contents = @folder.read(file_name) catch io.Error { reason: :missing, .. } {
    return Game(weather, pack_size)
  }

  damage = StorageError.damaged(@folder.name_of(file_name))
  found = saved.from_bytes(contents) else fail damage
  Game.restore(found, weather, pack_size) else fail damage
}

// Once this has returned, the game survives a power cut.
pub fn Storage.save(self, game: Saved) {
  @folder.save(file_name, game.to_bytes(), mode: owner_only)
}
