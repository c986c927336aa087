// Why a judge needs only the winners' ids, and why the judges' answers add up.
part of jury

proof fn keeps_identities(scene: Scene, change: Change, id: Id) {
  require change is not :threshold(_, :count, _)
  claim if applied(scene, change) returns changed { identify(changed, id) == identify(scene, id) }

  if applied(scene, change) returns changed {
    prove every i, it in scene.gestures {
      made = changed.gestures[i]
      made.id == it.id
        and made.control == it.control
        and made.serial == it.serial
        and made.rule.name() == it.rule.name()
    }

    prove changed.gestures.find_where(it => it.id == id)
      == scene.gestures.find_where(it => it.id == id)
  }
}

proof fn goes_by_ids(judge: Judge, change: Change) {
  require change is not :threshold(_, :count, _)
  claim if applied(judge.rerun.scene, change) returns changed {
    passes(judge.goal, changed)
      == (judge.are_all_there
        and has_just(judge.goal.should_win, outcome(changed, judge.goal.touch)))
  }

  if applied(judge.rerun.scene, change) returns changed {
    prove every it in judge.goal.should_win {
      it.is_in(changed) == it.is_in(judge.rerun.scene)
    } by {
      keeps_identities(judge.rerun.scene, change, it.id)
    }
  }
}
