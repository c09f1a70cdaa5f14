// Edits that generated tests make to the folder.
import io
import server/scenarios { remove_file, write_file }
import ../main { as_operator }
import ../model

pub table Slot | path: Str {
  first        | "a.domain"
  second       | "b.domain"
  nested       | "sub/c.domain"
  misnamed     | "a.domain.txt"
}

pub type Edit = write(Slot, model.Draft) | remove(Slot) | rename(Slot, Slot) | remove_subfolder

// Makes an edit both on the disk and in the model.
pub fn apply(change: Edit, edit drafts: Map<Text, model.Draft>) {
  match change {
    :write(slot, draft) => {
      write_file("net/{slot.path}", draft.text())
      drafts[slot.path] = draft
    }
    :remove(slot) => if drafts.swap_remove(slot.path) is not none { remove_file("net/{slot.path}") }
    :rename(source, target) => if drafts.swap_remove(source.path) is some(draft) {
      as_operator(() => {
        io.make_folders("net/sub")
        io.Folder.open_to_edit("net").rename(source.path, target.path)
      })

      drafts[target.path] = draft
    }
    :remove_subfolder => {
      as_operator(() => io.remove_tree("net/sub"))
      drafts.swap_remove(Slot.nested.path)
    }
  }
}
