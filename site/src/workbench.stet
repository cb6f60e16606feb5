// Keeps the chest that's being made in the workshop. It's this tab's alone, so whoever uses the
// browser next doesn't find the message there.
import json { Json }
import ./picker_view { Drawing, on_pad }

// It's all just as it was entered, so it may not make a chest yet.
pub data Workpiece { left: Drawing, right: Drawing, name: Text = "", message: Text = "" }
Workpiece is Json { is_saved = true }

const key = "workpiece"

pub fn latest() -> Workpiece {
  kept = Storage.get(:session, key) else ""
  json.try_decode<Workpiece>(kept) else Workpiece { left: on_pad(:mitten), right: on_pad(:swan) }
}

// If the browser refuses, the workshop still works until a reload.
pub fn keep(piece: Workpiece) {
  // A player's progress is in another area, so this can't write over it.
  claim before Storage.set(area, _, _) { area == :session }

  _ = Storage.set(:session, key, json.encode(piece))
}
