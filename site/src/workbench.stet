// Keeps the chests that are being made in the workshop: one for each chest that's being answered,
// and one that answers none. They're this tab's alone, so whoever uses the browser next doesn't
// find a message there.
import json { Json }
import ./chest { Chest }
import ./drawing { Drawing, centered, on_pad }

// It's all just as it was entered, so it may not make a chest yet.
pub data Workpiece { left: Drawing, right: Drawing, name: Text = "", message: Text = "" }
Workpiece is Json { is_saved = true }

// If the browser refuses to keep them, these still last until a reload.
var pieces = Map<Text, Workpiece>()

fn key_for(answered: Chest?) -> Text {
  if answered is some(chest) { "workpiece.{chest.id}" } else { "workpiece" }
}

pub fn latest(answered: Chest?) -> Workpiece {
  key = key_for(answered)
  if @pieces.get(key) is some(piece) { return piece }
  json.try_decode<Workpiece>(Storage.get(:session, key) else "") else fresh(answered)
}

fn fresh(answered: Chest?) -> Workpiece {
  pair = answered?.pair else return Workpiece { left: on_pad(:mitten), right: on_pad(:swan) }
  Workpiece { left: centered(pair.left.first_pose()), right: centered(pair.right.first_pose()) }
}

pub fn keep(answered: Chest?, piece: Workpiece) {
  // A player's progress is in another area, so this can't write over it.
  claim before Storage.set(area, _, _) { area == :session }

  @pieces[key_for(answered)] = piece
  _ = Storage.set(:session, key_for(answered), json.encode(piece))
}
