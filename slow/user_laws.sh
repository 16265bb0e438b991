#!/bin/sh
# A user's proof can call the package's laws, which are its `pub proof fn`s. Their release then
# proves each law again, and there its lists may be of any size, even one that no program could hold.
set -e
cd "$(dirname "$0")/.."

printed=$(testing/as_user.sh <<'STET'
import orchard/applegrade { Model, missing }

fn is_bracketed(model: Model, reading: F32) -> Bool {
  claim if succeeds { result }

  proof applegrade.real_grade_is_in_the_running(model, [missing, 5.0], [reading, 5.0])
  assessment = model.assess([missing, 5.0])
  assessment.worst <= model.grade([reading, 5.0]).grade <= assessment.best
}

fn is_settled_by(model: Model, apple: [F32], retaken: [F32]) -> Bool {
  claim if succeeds and model.is_retake(retaken, apple, model.assess(apple).retake) { result }

  proof applegrade.retaking_settles(model, apple, retaken)
  _ = model.assess(apple)
  model.assess(retaken).is_settled()
}

fn is_settled_unless_lost(model: Model) -> Bool {
  claim if succeeds { result }

  assessment = model.assess([180.0, 5.0])
  if not assessment.lost.is_empty() { return true }
  proof applegrade.nothing_lost_is_settled(model, [180.0, 5.0])
  assessment.is_settled()
}

fn main() {
  model = Model.load("apple-model 1\nmeasurements weight blemish\ngrades cull fancy\n"
    + "tree\nif weight <= 120\nvote cull\nelse\nvote fancy\nend")
  Console.print("{is_bracketed(model, 180.0)}")
  Console.print("{is_settled_by(model, [missing, 5.0], [180.0, 5.0])}")
  Console.print("{is_settled_unless_lost(model)}")
}
STET
)

echo "$printed"
test "$(echo "$printed" | sort -u)" = true
