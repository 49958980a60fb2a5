// The notebook: tonight's story, and the player's theory.
import icons { Icon }
import extra/sortable { Sortable }
import ../rules/people { habit }
import ../rules/theory { End, Guess }
import ../rules/town { Shop }
import ../state/casebook
import ../state/pencil
import ./remarks { Remarks }
import ./van_row { VanRow }

pub view Notebook() {
  live story = casebook.tonight.story

  <aside class="notebook light" aria-label="Notebook">
    <header>
      if casebook.notes.is_solved { <Stamp/> }
      <p class="dateline">"Night {casebook.number} · {@story.square.name}"</p>
      <h2>{@story.title}</h2>
      <p class="opening">{@story.opening}</p>
    </header>
    <section>
      <h3>"Your theory" <small>"earliest first; drag to reorder"</small></h3>
      <Sortable
        items={casebook.notes.theory.guesses}
        id={guess => guess.walker}
        name={guess => guess.walker.title}
        label="Order of crossing"
        on.move={casebook.jot(notes => notes.theory.move(value.id, value.to.index))}
      >
        view row(guess) { <GuessRow guess={guess}/> }
      </Sortable>
      if casebook.tonight.evidence.has_van { <VanRow/> }
    </section>
    <Remarks/>
    if casebook.number == 1 { <FirstSteps/> }
  </aside>
}

view FirstSteps() {
  <section>
    <h3>"How it's done"</h3>
    <ol class="steps">
      <li>"Study the bends. Nobody turns onto a trail that isn't there yet."</li>
      <li>"Ask the shopkeepers what they saw."</li>
      <li>"Give each person two doors, and drag them into order."</li>
      <li>"Walk it out, and see if your footprints fit the tracks."</li>
    </ol>
  </section>
}

view Stamp() {
  live walks = (casebook.notes.false_starts + 1).with_noun("walk", "walks")
  live hints = casebook.notes.hints.size.with_noun("hint", "hints")

  <p class="stamp"><b>"Solved"</b><small>"{@walks}, {@hints}"</small></p>
}

view GuessRow(guess: Guess) {
  live walker = guess.walker
  live place = (casebook.notes.theory.guesses.find(guess) else 0) + 1

  <div class="guess">
    <button
      class="plain who"
      aria-label="Pick doors for {@walker.title}"
      aria-pressed={pencil.subject?.walker == @walker}
      on.click={pencil.pick(@walker)}
    >
      <span class="place" style.background-color={@walker.color}>"{@place}"</span>
      <span><b>{@walker.title}</b><small>{@walker.about}</small></span>
    </button>
    <DoorField guess={guess} end={:from}/>
    <button
      class="plain turn"
      aria-label="Turn {@walker.title} round"
      data-tip="Swap the two doors"
      on.click={casebook.jot(notes => notes.theory.turn_round(guess.walker))}
    >
      <Icon name={icons.arrow_right}/>
    </button>
    <DoorField guess={guess} end={:to}/>
    if habit(@walker) is some(words) { <p class="habit">{words}</p> }
  </div>
}

view DoorField(guess: Guess, end: End) {
  <select
    aria-label="{guess.walker.title} {end.name}"
    class.blank={guess.door(end) is none}
    value={guess.door(end)?.name else ""}
    on.change={casebook.jot(
      notes => notes.theory.set_door(guess.walker, end, Shop.from_name(value))
    )}
  >
    <option value="">"{end.name}…"</option>
    for door in casebook.tonight.story.square.doors {
      <option value={door.shop.name}>{door.shop.title}</option>
    }
  </select>
}
