// The ledges that the viewer has won from. They're all that outlasts a reload.
import json { Json }
import storage
import widgets/dialog
import ../life/contest { Contest }
import ../rules/layout { MotherId }

data Rosettes { ledges: Set<MotherId> = Set() }
Rosettes is Json

// If the browser won't save them, they still last for the visit, so there's no need for a notice.
live saved = storage.slot("rosettes", Rosettes {}, shows_notice: false)

pub live ledges = @saved.value.ledges

pub fn award(ledge: MotherId, contest: Contest) {
  proved require contest.winning_ledge() == ledge

  @saved.change(it => _ = it.ledges.add(ledge))
}

fn take_down() { @saved.set(Rosettes {}) }

pub action ask_to_take_down() {
  skip if running

  if await dialog.confirm(
    "Take down the rosettes?",
    detail: "You'd have to win them all again.",
    accept: "Take them down",
    decline: "Keep them",
    is_destructive: true,
  ) {
    take_down()
  }
}
