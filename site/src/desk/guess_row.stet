// One person's line in the theory.
import icons { Icon }
import widgets/menus
import ../rules/people { Person, habit }
import ../rules/theory { End, Guess }
import ../rules/town { Shop }
import ../state/casebook
import ../state/pencil

pub view GuessRow(guess: Guess) {
  live walker = guess.walker
  live place = (casebook.notes.theory.guesses.find(guess) else 0) + 1

  <div class="guess">
    <button
      class="plain place"
      style.background-color={@walker.color}
      data-tip="Click doors for {@walker.title}"
      aria-label="Pick doors for {@walker.title}"
      aria-pressed={pencil.subject?.walker == @walker}
      on.click={pencil.pick(@walker)}
    >
      "{@place}"
    </button>
    <WhoMenu walker={@walker}/>
    <DoorField guess={guess} end={:from}/>
    <button
      class="plain turn"
      aria-label="Turn {@walker.title} round"
      data-tip="Swap the two doors"
      on.click={casebook.jot(notes => notes.theory.turn_round(guess.walker))}
    >
      <Icon name={icons.arrow_right}/>
    </button>
    <DoorField guess={guess} end={:to}/>
    if habit(@walker) is some(words) { <p class="habit">{words}</p> }
  </div>
}

// Trails are often worked out before names, so a name can be changed without touching the doors.
view WhoMenu(walker: Person) {
  <menus.Menu class="plain who" aria-label="Not {walker.title}?">
    view label() {
      <span>
        <b>{walker.title}</b><Icon name={icons.chevron_down}/><small>{walker.about}</small>
      </span>
    }
    for other in casebook.tonight.evidence.cast if other != walker {
      <menus.MenuItem on.click={casebook.jot(notes => notes.theory.trade(walker, other))}>
        "Trade trails with {other.title}"
      </menus.MenuItem>
    }
  </menus.Menu>
}

// The keys choose each door that they pass, so they have to skip the one at the other end.
view DoorField(guess: Guess, end: End) {
  <select
    aria-label="{guess.walker.title} {end.name}"
    class.blank={guess.door(end) is none}
    value={guess.door(end)?.name else ""}
    on.change={pencil.set_door(guess.walker, end, Shop.from_name(value))}
  >
    <option value="">"{end.name}…"</option>
    for door in casebook.tonight.story.square.doors {
      <option value={door.shop.name} disabled={guess.door(end.opposite()) == door.shop}>
        {door.shop.title}
      </option>
    }
  </select>
}
