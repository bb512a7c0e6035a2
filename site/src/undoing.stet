// Undo and Redo put another book in this one's place, which may be this one less a change.
import ./book { Book }
import ./days { Day }
import ./harm { Harm, harm_of_removing }
import ./program { Change }

// A change whose removal would harm its collar.
pub data RiskyRemoval { animal: Text, change: Change, harm: Harm }

pub fn risky_removal(book: Book, replacement: Book, today: Day) -> RiskyRemoval? {
  for id, deployment in book.deployments {
    kept = replacement.deployments.get(id) else continue
    if kept.program.changes.size + 1 != deployment.program.changes.size { continue }
    mission = book.mission(id) else panic("each deployment has a mission")
    for index, change in deployment.program.changes {
      if mission.without(index).deployment == kept
          and harm_of_removing(mission, index, today) is some(found) {
        return RiskyRemoval { animal: deployment.animal, change, harm: found }
      }
    }
  }

  none
}
