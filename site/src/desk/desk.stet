// The strip under the picture, which has the tools and says what's going on.
import icons { Icon }
import ../state/casebook
import ../state/gossip
import ../state/hint
import ../state/pencil
import ../state/replay
import ../state/tape
import ./hint_text { HintText }
import ./report { Report }
import ./tape_text { TapeText }
import ./tape_tools { TapeTools }

fn walk_out() {
  hint.dismiss()
  tape.put_away()
  replay.walk_out()
}

fn ask_for_hint() {
  replay.clear()
  tape.put_away()
  hint.ask()
}

// A hint's marks stay on the picture, so that its figures can be checked.
fn toggle_tape() {
  replay.clear()
  if tape.is_out { tape.put_away() } else { tape.take_out() }
}

pub view Desk() {
  <section class="desk" class.measuring={tape.is_out} aria-label="Desk">
    <div class="message" role="status">
      if replay.is_walking {
        <p>"Your theory steps out into the snow…"</p>
      } else if replay.outcome is some(outcome) {
        <Report outcome={outcome}/>
      } else if tape.is_out {
        <TapeText/>
      } else if hint.showing is some(clue) {
        <HintText clue={clue}/>
      } else {
        <Prompt/>
      }
    </div>
    <div class="tools">
      <WalkButton/>
      <button aria-pressed={tape.is_out} on.click={toggle_tape()}>
        <Icon name={icons.ruler}/>"Tape"
      </button>
      <button on.click={ask_for_hint()}><Icon name={icons.lightbulb}/>"Hint"</button>
    </div>
    if tape.is_out { <TapeTools/> }
  </section>
}

view WalkButton() {
  <button
    class="walk"
    class.primary={replay.outcome != :solved}
    disabled={casebook.notes.theory.evening().crossings.is_empty()}
    on.click={if replay.is_walking { replay.skip_to_end() } else { walk_out() }}
  >
    <Icon name={icons.footprints}/>
    if replay.is_walking { "Skip ahead" } else { "Walk it out" }
  </button>
}

view Prompt() {
  <p class="lead">
    if pencil.subject is some(guess) {
      "Click the door that "
      <b style.color={guess.walker.color}>{guess.walker.title}</b>
      if guess.next_end() == :from { " came out of" } else { " went into" }
      if guess.crossing() is none { "." } else { ", to start that walk over." }
    } else {
      "Put everyone in order in the notebook, then walk it out."
    }
  </p>
  <p>
    if casebook.notes.heard.is_empty() and not gossip.unheard.is_empty() {
      "Not sure? The shopkeepers with speech bubbles saw something. "
    }
    "Everyone took the easiest way, and a trodden pace is half as hard as a fresh one. "
    "A number on a track is how many people walked it."
  </p>
}
