// When the editor may save and export, as the owner words it, to compare with the real one.

// Each file is given by its contents, or is none if it's missing.
pub data FileModel {
  on_disk: Text?,
  // The version that the editor last read or saved.
  own: Text?,
  // Until the editor comes across a file, the diagram is a new one.
  is_new: Bool,
  // The diagram on the screen, as it would be saved.
  shown: Text,
  is_unsaved: Bool = false,
}

pub fn FileModel.open(on_disk: Text?, shown: Str) -> FileModel {
  FileModel { on_disk, own: on_disk, is_new: on_disk is none, shown }
}

pub fn FileModel.change(edit self, shown: Str) {
  if shown != @shown { (@shown, @is_unsaved) = (shown, true) }
}

// Waits long enough for any save.
pub fn FileModel.settle(edit self) {
  if not @is_unsaved { return }
  may_save = if @on_disk is none { @is_new } else { @on_disk == @own or @on_disk == @shown }
  if may_save { self = FileModel.open(@shown, @shown) }
  @is_new = false
}

// Returns true if the export is written.
pub fn FileModel.export(edit self) -> Bool {
  if @on_disk is none { return false }
  @is_new = false
  @on_disk == @own
}

// Returns the diagram that's rescued, if one is.
pub fn FileModel.reload(edit self) -> Text? {
  found = try copy @on_disk
  rescued: Text? = if @is_unsaved and found != @shown { @shown } else { none }
  self = FileModel.open(found, found)
  rescued
}
