// Asking the shopkeepers.
import ../rules/night { Remark }
import ./casebook

var latest: Remark? = none

pub live being_said = casebook.tonight.story.remarks.first_where(remark => remark == @latest)

pub live unheard =
  casebook.tonight.story.remarks.filter(it => not casebook.notes.heard.has(it.shop))

pub action ask(remark: Remark) {
  restart if running

  casebook.jot(notes => if not notes.heard.has(remark.shop) { notes.heard.push(remark.shop) })
  @latest = remark
  await sleep(5s)
  @latest = none
}
