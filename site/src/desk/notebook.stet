// The notebook: tonight's story, and the player's theory.
import extra/sortable { Sortable }
import ../state/casebook
import ./guess_row { GuessRow }
import ./remarks { Remarks }
import ./van_row { VanRow }

pub view Notebook() {
  live story = casebook.tonight.story

  <aside class="notebook light" aria-label="Notebook">
    <header>
      if casebook.notes.is_solved { <Stamp/> }
      <p class="dateline">"Night {casebook.number} · {@story.square.name}"</p>
      <h2>{@story.title}</h2>
      <p class="opening">{@story.opening}</p>
    </header>
    <section>
      <h3>"Your theory" <small>"earliest first; drag to reorder"</small></h3>
      <Sortable
        items={casebook.notes.theory.guesses}
        id={guess => guess.walker}
        name={guess => guess.walker.title}
        label="Order of crossing"
        on.move={casebook.jot(notes => notes.theory.move(value.id, value.to.index))}
      >
        view row(guess) { <GuessRow guess={guess}/> }
      </Sortable>
      if casebook.tonight.evidence.has_van { <VanRow/> }
    </section>
    <Remarks/>
    if casebook.number == 1 { <FirstSteps/> }
  </aside>
}

view FirstSteps() {
  <section>
    <h3>"How it's done"</h3>
    <ol class="steps">
      <li>"Study the bends. Nobody turns onto a trail that isn't there yet."</li>
      <li>"Ask the shopkeepers what they saw."</li>
      <li>"Give each person two doors, and drag them into order."</li>
      <li>"Walk it out, and see if your footprints fit the tracks."</li>
    </ol>
  </section>
}

view Stamp() {
  live walks = (casebook.notes.false_starts + 1).with_noun("walk", "walks")
  live hints = casebook.notes.hints.size.with_noun("hint", "hints")

  <p class="stamp"><b>"Solved"</b><small>"{@walks}, {@hints}"</small></p>
}
