import ../rules/model { tiles }
import ../rules/structure { structure }

test "a tree's branches run from each phrase to its parts" {
  // These tiles are 5, 7, 7 and 6 letters wide, so their middles are at 10, 34, 62 and 88 percent.
  words = tiles("THE STARS LIGHT GOLD")
  drawing = draw(structure([:determiner, :noun, :verb, :noun]), words)
  forks = drawing.forks.map(fork => "{fork.kind.name} at {fork.at.x}")
  expect forks == ["subject at 22", "object at 88", "predicate at 75", "sentence at 48.5"]
  branches = drawing.branches.map(branch => "{branch.from.x}>{branch.to.x}")
  expect branches == ["22>10", "22>34", "88>88", "75>62", "75>88", "48.5>22", "48.5>75"]
  expect drawing.branches.all(branch => root_y <= branch.from.y < branch.to.y <= leaf_y)
}
