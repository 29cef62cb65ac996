// Gives an archive another radius.
import io
import ./archive { Damage }
import ./grid { Radius }
import ./merging { Merger }
import ./ranking { Ranking }
import ./reading { Archive }
import ./record { TooWide }
import ./saving

// Saves the archive at this radius, whole or not at all, and returns its ranking. `checked` is what
// the path held a moment ago, and another command may have replaced it since.
pub fn resize(checked: Archive, path: Path, radius: Radius) -> Ranking
    fails io.Error | Damage | TooWide {
  claim if checked.radius() == radius { saving.update never called }
  claim if succeeds and checked.radius() != radius { saving.update returned _ }
  claim never uses files except [files.read, io.sync_parent, saving.update, Merger.write]

  {
    if checked.radius() == radius { return saving.keep(checked, path) }
    saving.update(path, (take saved, edit out) => {
      archives = [saved]
      Merger(archives, radius).write(edit out)
    })
  } catch io.Error(e) {
    fail saving.gone_as_change(e, path, :resizing)
  }
}
