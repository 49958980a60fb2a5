// The tape measure's pegs. They stay in the snow until the tape is put away.
import ../rules/geometry { Point }
import ../rules/pegs { Peg }
import ./casebook

pub var is_out = false
pub var pegs: List<Peg> = []

pub fn take_out() { @is_out = true }

pub fn put_away() {
  @is_out = false
  wind_in()
}

pub fn wind_in() { @pegs.clear() }

// Pressing the newest peg again pulls it out.
pub fn peg(at: Point) {
  if @pegs.last()?.at == at { _ = @pegs.pop() } else { @pegs.push(Peg { at }) }
}

pub fn toggle_trodden(leg: Size) { @pegs[leg + 1].is_trodden = not @pegs[leg + 1].is_trodden }

task leave_behind {
  restart on casebook.number

  put_away()
}
