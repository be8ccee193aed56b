// What a lead agrees to by approving a held edit: the part of its review that's the edit's own
// doing. It leaves out what the approval of another edit can change by itself, which is the other
// blockers, the totals that follow from them, and who edited each item.
import json { Json }
import ./geometry { Position }
import ./hidden_points { PointBlocker, HiddenPoint }
import ./hidden_stretches { HiddenStretch, StretchBlocker }
import ./items { Change, ItemId }
import ./layout { Layout }
import ./model { Model }
import ./shadows { Distance, Line }
import ./state { State }
import ./trial { hides_point_further, hides_stretch_further, is_trial_from, Trial }

part specs/terms

// A review's code is a hash of this record's JSON, and leads hold on to codes across upgrades. So
// renaming, reordering or adding a field, here or in any type inside it, makes their codes stale.
// Keep a renamed field's old name with `as`. The tests in scenes/ pin some codes to catch this.
pub data Terms {
  change: Change,
  points: List<PointTerms>,
  stretches: List<StretchTerms>,

  // How many edits that went in at once have altered the items that these terms name.
  times_altered_at_once: Int,

  // The new tower, if handing the item over is all that releases it. Reviews once named no such
  // release, and this makes their codes stale. The JSON leaves out a none, so others stay good.
  only_handed_over_to: Text? = none,
}

pub Terms is Json {
  times_altered_at_once as "direct_edits"
  only_handed_over_to as "handed_to"
}

pub data PointTerms {
  point: Text,
  surface: Text,
  position: Position,
  required: Bool,
  tower: Text,
  eye_height: Int,
  blockers: List<PointBlockerTerms>,  // just those that the edit hides it further behind
}

pub data PointBlockerTerms { building: Text, needed: Int? }

pub data StretchTerms {
  stretch: Text,
  surface: Text,
  line: Line,
  required: Bool,
  tower: Text,
  eye_height: Int,
  blockers: List<StretchBlockerTerms>,
}

pub data StretchBlockerTerms { building: Text, first: Distance, last: Distance, needed: Int? }

// `points` and `stretches` are what the trial's review shows.
pub fn Terms.new(
  state: State,
  tried: Trial,
  points: [HiddenPoint],
  stretches: [HiddenStretch],
) -> Terms {
  claim result.change == tried.change
  claim every before: Model {
    if is_trial_from(tried, before) {
      result.are_taken_from(points, stretches, before.layout, tried.model.layout)
    }
  }

  worsened_points = Set.of(tried.worsened_points)
  worsened_stretches = Set.of(tried.worsened_stretches)
  towers = points.map(each => each.tower) + stretches.map(each => each.tower)
  release = trial.release_by(tried.change)
  Terms {
    change: tried.change,
    points: points.map(shown => point_terms(shown, worsened_points)),
    stretches: stretches.map(shown => stretch_terms(shown, worsened_stretches)),
    times_altered_at_once: items_involved(tried, towers)
      .sum(item => state.times_altered_at_once(item)),
    only_handed_over_to: if release is some(:handed_over(tower)) { tower } else { none },
  }
}

fn point_terms(shown: HiddenPoint, worsened: Set<(Text, Text)>) -> PointTerms {
  HiddenPoint { point, surface, position, required, tower, eye_height, .. } = shown
  blockers = shown.blocked_by
    .map(each => PointBlockerTerms { building: each.building, needed: each.eye_height_needed })
    .filter(each => worsened.has((point, each.building)))
  PointTerms { point, surface, position, required, tower, eye_height, blockers }
}

fn stretch_terms(shown: HiddenStretch, worsened: Set<(Text, Text)>) -> StretchTerms {
  HiddenStretch { stretch, surface, line, required, tower, eye_height, .. } = shown
  blockers = shown.blocked_by
    .map(each => StretchBlockerTerms {
      building: each.building,
      first: each.first,
      last: each.last,
      needed: each.eye_height_needed,
    })
    .filter(each => worsened.has((stretch, each.building)))
  StretchTerms { stretch, surface, line, required, tower, eye_height, blockers }
}

// The edit's item, both parties to each obstruction that it makes worse, and these towers.
fn items_involved(tried: Trial, towers: [Text]) -> List<ItemId> {
  var involved = Set.of([tried.change.item()])
  for tower in towers { involved.add((:tower, tower)) }
  for (point, building) in tried.worsened_points {
    involved.add((:point, point))
    involved.add((:building, building))
  }

  for (stretch, building) in tried.worsened_stretches {
    involved.add((:stretch, stretch))
    involved.add((:building, building))
  }

  involved.keys()
}
