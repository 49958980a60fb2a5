// A lamp for each night, which is lit once that night is solved.
import ../rules/calendar { NightNumber, last_night }
import ../rules/stories { written }
import ../state/casebook

pub view NightPicker() {
  <nav aria-label="Nights">
    for i, story in written key i {
      number = i + 1
      is_solved = casebook.solved_numbers.has(number)
      <button
        class="plain lamp"
        class.lit={is_solved}
        aria-label={if is_solved { "Night {number}, solved" } else { "Night {number}" }}
        aria-current={if number == casebook.number { "page" }}
        data-tip={story.title}
        on.click={casebook.turn_to(number)}
      >
        "{number}"
      </button>
    }
    <Shoebox/>
  </nav>
}

// The invented nights are too many for a lamp each.
view Shoebox() {
  live is_open = casebook.number > written.size

  <select
    class="lamp"
    aria-label="More nights"
    aria-current={if @is_open { "page" }}
    value={if @is_open { "{casebook.number}" } else { "" }}
    on.change={casebook.turn_to(NightNumber.of(value.to_int() else return) else return)}
  >
    <option value="" disabled>"More…"</option>
    for number in written.size + 1..=last_night {
      tick = if casebook.solved_numbers.has(number) { " ✓" } else { "" }
      <option value="{number}">"Night {number}{tick}"</option>
    }
  </select>
}
