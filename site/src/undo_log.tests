import ./helpers/tabletop_steps { pointer_at, served, take_hold, top_of }
import ./vector { Vector }

// The texts that Undo goes back through, with a slash after each.
fn undone(take log: UndoLog, take scene: Tabletop) -> Text {
  var texts = ""
  while log.can_undo(scene.plate.row.text()) {
    log.take_back(edit scene)
    texts.add("{scene.plate.row.text()}/")
  }

  texts
}

test "however a gesture ends in a run of typing, Undo has the steps that it should" {
  (word, at, pulls, fate, if_let_go, if_interrupted) = each(
    ("jam", 1, [0.0, 0.0], Fate.left_in, "jam!/jam/", "jam/"),
    ("jam", 1, [60.0, 60.0], :left_in, "jam!/jam/", "jam/"),
    ("dough", 0, [60.0, 60.0], :kneaded, "dough/", "dough/"),
    ("jam", 1, [300.0, 0.0], :put_back, "jam!/jam/", "jam/"),
    ("jam", 1, [300.0, -60.0], :landed_as_before, "jam!/jam/", "jam/"),
    ("jam", 1, [300.0, 300.0], :landed, "jm!/jam!/jam/", "jam/"),
  )
  is_interrupted = each(true, false)
  var scene = served(word), log = UndoLog(scene.plate.row)
  log.type_text(edit scene, "{word}!", 0)
  top = top_of(scene, at)
  take_hold(edit scene, top)
  for pull in pulls { log.drag(edit scene, pointer_at(top - Vector { y: pull })) }
  outcome = log.let_go(edit scene, is_interrupted)
  if not is_interrupted { expect outcome == fate }
  log.type_text(edit scene, "{scene.plate.row.text()}?", 0)
  expect undone(log, scene) == if is_interrupted { if_interrupted } else { if_let_go }
}
