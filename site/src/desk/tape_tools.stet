// The tape's own controls, which are on the desk while it's out.
import ../rules/people { Person }
import ../state/casebook
import ../state/tape

pub view TapeTools() {
  <div class="tape-tools">
    <div class="group">
      <label class="walker">
        "Measure as"
        <select value={tape.walker?.name else ""} on.change={tape.measure_as(Person.from_name(value))}>
          <option value="">"Nobody"</option>
          for who in casebook.tonight.evidence.cast { <option value={who.name}>{who.title}</option> }
        </select>
      </label>
    </div>
    <div class="group">
      <button class="small" on.click={tape.wind_in()}>"Start again"</button>
    </div>
  </div>
}
