// The tape's own controls, which are on the desk while it's out.
import icons { Icon }
import ../rules/geometry { pace }
import ../rules/people { Person }
import ../rules/supposing { Omission }
import ../state/casebook
import ../state/hint
import ../state/tape
import ./nudge { Nudge }

// Keeping a way disables its button, so the keyboard goes back to the pegs.
fn keep_this_way() {
  tape.keep_this_way()
  Window.focus("landmarks")
}

pub view TapeTools() {
  <div id="tape-tools" class="tape-tools" tabindex="-1">
    <div class="group">
      <label class="walker">
        "Measure as"
        <select
          value={tape.walker?.name else ""}
          on.change={tape.measure_as(Person.from_name(value))}
        >
          <option value="">"Nobody"</option>
          for who in casebook.tonight.evidence.cast {
            <option value={who.name}>{who.title}</option>
          }
        </select>
      </label>
      for trail in tape.on_offer.trails key trail.crossing.walker {
        who = trail.crossing.walker
        <Tick thing={:trail(who)} label="{who.title}'s trail">
          <span style.color={who.color}>{who.title}</span>
        </Tick>
      }
      if tape.on_offer.van is not none { <Tick thing={:van} label="The van">"Van"</Tick> }
    </div>
    <div class="group">
      <Arrows/>
      <button class="small" disabled={tape.pegs.size < 2} on.click={keep_this_way()}>
        "Keep this way"
      </button>
      if hint.showing is some(clue) {
        <button class="small" on.click={tape.keep_dashed_way(clue.shortcut)}>
          "Keep the dashed way"
        </button>
      }
      <button class="small" on.click={tape.wind_in()}>"Start again"</button>
    </div>
  </div>
}

view Arrows() {
  for nudge in Nudge.all {
    <button
      class="icon small"
      aria-label="Move the newest peg {nudge.name}"
      data-tip="Move the newest peg half a pace"
      disabled={tape.pegs.is_empty()}
      on.click={tape.nudge(nudge.dx, nudge.dy)}
    >
      <Icon name={nudge.arrow}/>
    </button>
  }
  <output aria-label="Newest peg">
    if tape.pegs.last() is some(newest) { "{place(newest.at.x)}, {place(newest.at.y)}" }
  </output>
}

fn place(length: Int) -> Text { (F64(length) / F64(pace)).to_fixed(1) }

view Tick(thing: Omission, label: Str, children: view()) {
  live is_cause = tape.to_untick == thing

  <label class="tick" class.cause={@is_cause}>
    <input
      id={if @is_cause { "box-to-untick" } else { none }}
      type="checkbox"
      aria-label={label}
      aria-describedby={if @is_cause { "why-untick" } else { none }}
      checked={not tape.unticked.has(thing)}
      on.change={tape.tick(thing, checked)}
    />
    children()
    if @is_cause { <em id="why-untick">"untick to check"</em> }
  </label>
}
