// The game in progress, which is saved after every move.
import storage
import ./rules/studio { Studio }

live save = storage.slot("one-full-kiln", Studio())

pub live studio = @save.value
