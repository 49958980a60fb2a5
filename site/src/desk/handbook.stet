// The whole of the rules, in the player's words.
import icons { Icon }
import widgets/dialog

pub view Handbook() {
  var is_open = false

  <button class="ghost small" on.click={@is_open = true}>
    <Icon name={icons.book_open}/>"Rules"
  </button>
  if @is_open {
    <dialog.Dialog class="handbook" aria-label="How to read snow" on.close={@is_open = false}>
      <header>
        <h2>"How to read snow"</h2>
        <button class="ghost icon" aria-label="Close" on.click={@is_open = false}>
          <Icon name={icons.x}/>
        </button>
      </header>
      <Lesson
        title="Everyone takes the easiest way"
        earlier="M5 45H115"
        later="M8 8L30 45H85L105 76"
      >
        "Each person crossed once, from one door to another, and one at a time. A trodden pace is half as hard as a fresh one, however many have trodden it. So a bend onto a trail proves that the trail was already there. Nobody turns right against a wall, unless a trail runs there."
      </Lesson>
      <Lesson title="Some prints are shunned" earlier="M35 4L60 42L85 4" later="M5 30L60 62L115 30">
        "Pip shuns everyone's, and Otto shuns Felix's. They never walk along those prints. Hopping over them feels like 20 more paces, and so does each near miss: passing within about three paces of a place where they bend, meet or end, other than the walker's own doors. Each turn during a near miss counts it once more. Trails that run together take just one hop."
      </Lesson>
      <Lesson
        title="Solid things are walked round"
        earlier="M42 32H80V54H42Z"
        later="M5 48L40 28H82L115 48"
      >
        "The fountain and the kiosk are still there. The van isn't, but it stood in one place all evening, lying left to right, and people turned at its corners."
      </Lesson>
      <p>
        "The rain has blurred heel and toe, so the tracks show only where people went and how many they were. For who it was, and which way, ask the shopkeepers. Every night has exactly one answer."
      </p>
      <TapeLesson/>
    </dialog.Dialog>
  }
}

view TapeLesson() {
  <h3 class="topic">"The tape measures as anyone"</h3>
  <ul>
    <li>
      <b>"Measure as "</b>
      "a person, and they find the snow that your theory gives them: the trails of the rows above theirs that have both doors. As Nobody, the snow is fresh until you click a leg's label."
    </li>
    <li>
      <b>"Untick "</b>
      "a trail, and the snow that it broke is fresh again, even where others followed it. Their trails stay where they were. Unticking the van removes only the obstacle."
    </li>
    <li>
      <b>"Shunned prints "</b>
      "have red stripes, and each outline is a near miss. The doors at a way's two ends count as the walker's own. An arch marks a hop, and a triangle a near miss. A way has no total if it goes through something solid, goes along shunned prints or turns in them. Nor does a person's way if it turns against a wall, off a trail."
    </li>
    <li>
      <b>"Two ways "</b>
      "are compared: the tape's, and the straight one between its ends. To compare it with another, keep that one first, or keep a hint's dashed way."
    </li>
    <li>
      <b>"Pegs "</b>
      "go on any corner that's within half a pace of your click, or else in the middle of a ticked trail that's as near, unless it's shunned. The arrow buttons move the newest by half a pace. An extra peg on a straight stretch changes nothing."
    </li>
    <li>
      <b>"Measure it "</b>
      "is beside each hint. It pegs the ringed trail and keeps the dashed way, and measures as the person whom the hint names, or whoever has those doors in your notebook, or else as Nobody. If your theory is right, that and the box marked “untick to check” give all of the hint's figures."
    </li>
  </ul>
  <p>
    "The tape knows only the picture, your notebook and the hint that's showing, so it gives nothing away. Measuring is neither a walk nor a hint, and putting the tape away forgets it all."
  </p>
}

// `earlier` and `later` are the paths of a small diagram.
view Lesson(title: Str, earlier: Str, later: Str, children: view()) {
  <div class="lesson">
    <svg viewBox="0 0 120 80" aria-hidden="true">
      <path class="earlier" d={earlier}/>
      <path class="later" d={later}/>
    </svg>
    <h3>{title}</h3>
    <p>children()</p>
  </div>
}
