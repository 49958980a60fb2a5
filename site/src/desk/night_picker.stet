// A lamp for each night, which is lit once that night is solved.
import ../rules/stories { written }
import ../state/casebook

pub view NightPicker() {
  <nav aria-label="Nights">
    for i, story in written key i {
      number = i + 1
      is_solved = casebook.solved_numbers.has(number)
      <button
        class="plain lamp"
        class.lit={is_solved}
        aria-label={if is_solved { "Night {number}, solved" } else { "Night {number}" }}
        aria-current={if number == casebook.number { "page" }}
        data-tip={story.title}
        on.click={casebook.turn_to(number)}
      >
        "{number}"
      </button>
    }
  </nav>
}
