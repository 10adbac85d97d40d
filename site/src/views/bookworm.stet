// The worm itself. It crawls along a lane under the tiles, and what it says follows it.

pub type Mood = waiting | crawling | doubtful | chewing | pleased | sorry

// `x` is where its head is, as a percentage of the row. It grows a segment for each word it has
// had.
pub view Bookworm(x: F64, is_resting: Bool, mood: Mood, meals: Int, speech: Str) {
  <div
    class="bookworm"
    class.resting={is_resting}
    style.--x={x}
    style.--joints={segment_count(meals) - 1}
  >
    <div class="lane">
      <div class="crawler"><Figure mood={mood} meals={meals}/></div>
    </div>
    <div class="bubble">
      <span class="tail"></span>
      <p class="speech" role="status">{speech}</p>
    </div>
  </div>
}

fn segment_count(meals: Int) -> Int { min(6 + meals, 14) }

pub view Figure(mood: Mood, meals: Int) {
  segments = segment_count(meals)

  <svg class="worm {mood.name}" viewBox="-40 -40 80 80" width="80" height="80" aria-hidden="true">
    <ellipse class="shadow" cx={-6 - 7 * segments} cy="36" rx={7 * segments + 10} ry="4"/>
    for index in reverse 0..segments {
      <g class="segment" class.pale={index % 2 == 1} style.--index={index}>
        <circle
          cx={-20 - 14 * index}
          cy={35.0 - girth(index, segments)}
          r={girth(index, segments)}
        />
      </g>
    }
    <circle class="neck" cx="-11" cy="17" r="13.5"/>
    <circle class="neck throat" cx="-6" cy="9" r="13"/>
    <Head mood={mood}/>
  </svg>
}

// The last few segments taper to a tail.
fn girth(index: Int, segments: Int) -> F64 { min(13.5, 5.5 + 2.5 * F64(segments - index)) }

view Head(mood: Mood) {
  <g class="head">
    <path class="line" d="M -7 -24 Q -10 -33 -17 -34 M 7 -24 Q 10 -33 17 -34"/>
    <circle class="bobble" cx="-17" cy="-34" r="2.8"/>
    <circle class="bobble" cx="17" cy="-34" r="2.8"/>
    <ellipse class="face" cy="-6" rx="22" ry="20"/>
    <circle class="cheek" cx="-14" cy="2" r="3.5"/>
    <circle class="cheek" cx="15" cy="2" r="3.5"/>
    <circle class="lens" cx="-8" cy="-11" r="7.5"/>
    <circle class="lens" cx="10" cy="-11" r="7.5"/>
    <path class="line" d="M -0.5 -12 h 3 M -15.5 -12 l -6 -2 M 17.5 -12 l 4 -2"/>
    if mood is :pleased | :chewing {
      <path class="line" d="M -12 -9 q 4 -6 8 0 M 6 -9 q 4 -6 8 0"/>
    } else {
      <g class="eyes">
        <circle cx="-7" cy="-12" r="2.8"/>
        <circle cx="11" cy="-12" r="2.8"/>
      </g>
    }
    match mood {
      :chewing => <ellipse class="mouth" cx="1" cy="5" rx="8" ry="6.5"/>
      :pleased => <path class="mouth" d="M -7 2 h 16 a 8 8 0 0 1 -16 0"/>
      :doubtful => <path class="line" d="M -5 6 q 3 -3 6 -1 t 6 -1"/>
      :sorry => <path class="line" d="M -5 8 q 6 -6 12 0"/>
      :waiting | :crawling => <path class="line" d="M -5 3 q 6 6 12 0"/>
    }
  </g>
}
