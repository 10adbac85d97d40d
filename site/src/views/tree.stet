// The drawing of a reading's structure, which hangs over the tiles.
import widgets/tabs
import ../rules/grammar { Reading }
import ../rules/snag { Snag, find_snag }
import ../rules/structure { structure }
import ../rules/words { Job, Word }
import ./layout { center, draw, leaf_y, tree_height }

pub view Canopy(words: [Word], shown: Reading?) {
  if shown is some(jobs) {
    <tabs.Panel id="readings" class="canopy"><TreeDrawing words={words} jobs={jobs}/></tabs.Panel>
  } else if find_snag(words) is some(snag) {
    <Stump words={words} snag={snag}/>
  }
}

view TreeDrawing(words: [Word], jobs: [Job]) {
  tree = structure(jobs)
  drawing = draw(tree, words)

  <svg
    class="tree"
    width="100%"
    height={tree_height}
    role="img"
    aria-label={tree.outline(words.map(word => word.caps()))}
  >
    // The branches stretch with the row, while the labels keep their size.
    <svg viewBox="0 0 100 {tree_height}" preserveAspectRatio="none">
      for index, branch in drawing.branches key index {
        <path
          class="branch"
          stroke-width={max(3.5 - F64(branch.depth), 1.5)}
          d={branch.path(drawing.level_height)}
        />
      }
    </svg>
    for index, fork in drawing.forks key index {
      <text class="fork" x="{fork.at.x}%" y={fork.at.y}>
        <tspan class="long">{fork.kind.label}</tspan>
        <tspan class="short">{fork.kind.short}</tspan>
      </text>
    }
    for at, job in jobs key at { <Bud job={job} x={center(words, at)}/> }
  </svg>
}

// Words that aren't a sentence grow no tree. This shows how far the grammar got.
view Stump(words: [Word], snag: Snag) {
  stuck_at = min(snag.read.size, words.size - 1)

  <svg class="stump" width="100%" height={tree_height} aria-hidden="true">
    <text class="fork" x="50%" y="80">"No tree grows until the words make a sentence."</text>
    for at, job in snag.read key at { <Bud job={job} x={center(words, at)}/> }
    <svg
      class="query"
      x="{center(words, stuck_at)}%"
      y={if snag.problem == :unfinished { leaf_y - 34.0 } else { leaf_y }}
    >
      <circle r="14"/>
      <text>
        if snag.problem == :unfinished { "…" } else { "?" }
      </text>
    </svg>
  </svg>
}

// An adjective is drawn as a leaf, since that's what a worm would eat.
view Bud(job: Job, x: F64) {
  <svg class="bud job-{job.name}" x="{x}%" y={leaf_y}>
    <path class="stalk" d="M 0 0 V 30"/>
    <g>
      if job == :adjective {
        <path class="leaf" d="M -48 5 C -36 -22, 22 -22, 50 -7 C 34 22, -24 21, -48 5 l -6 4"/>
      } else {
        <rect class="pill" x="-40" y="-12" width="80" height="24" rx="12"/>
      }
    </g>
    <text>
      <tspan class="long">{job.name}</tspan>
      <tspan class="short">{job.short}</tspan>
    </text>
  </svg>
}
