// Predictors that mark groups. This isn't a .tests file, so that test/'s scripts can use it too.

import glm { Predictor }

// A predictor for each group but the first. `groups` has each row's group, counting from 0.
pub fn indicators(groups: [Int], prefix: Str = "group") -> List<Predictor> {
  List.filled_by(groups.max() else 0, at => Predictor {
    name: "{prefix} {at + 1}",
    values: groups.map(group => if group == at + 1 { 1.0 } else { 0.0 }),
  })
}
