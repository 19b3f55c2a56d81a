// Where in the browser the board and the sheets are kept.
import page { StorageArea }

// Only :unsent outlasts a browser that's killed. Earlier releases saved in :local, so what's there
// is moved, unless there's no room to copy it.
pub fn area_for(key: Str) -> StorageArea {
  if Storage.get(:unsent, key) is none and Storage.get(:local, key) is some(saved) {
    if not Storage.set(:unsent, key, saved) { return :local }
    _ = Storage.set(:local, key, none)
  }

  :unsent
}
