// The four arrow buttons, which move the van and the tape's newest peg.
import icons

pub table Nudge | dx: Int | dy: Int | arrow: icons.Drawing {
  left          | -1      | 0       | icons.arrow_left
  up            | 0       | -1      | icons.arrow_up
  down          | 0       | 1       | icons.arrow_down
  right         | 1       | 0       | icons.arrow_right
}
