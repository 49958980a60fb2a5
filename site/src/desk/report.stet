// What a finished replay showed.
import ../rules/calendar { NightNumber }
import ../rules/night { Remark }
import ../rules/verdict { Verdict }
import ../state/casebook
import ../state/gossip
import ../state/replay

pub view Report(outcome: Verdict) {
  live stretches = replay.showing?.stretches else []
  live has_strays = @stretches.any(stretch => stretch.is_stray())

  match outcome {
    :unfinished => {
      missing = casebook.notes.theory.unfinished().map(guess => guess.walker.title).join(", ")
      <p class="lead">
        if @has_strays {
          "Someone has already left the real tracks."
        } else {
          "So far, the footprints fit."
        }
        " Still without doors: {missing}."
      </p>
    }
    :wrong_tracks => <p class="lead">"That evening would have left different tracks."</p>
    :contradicted(remarks) => {
      <p class="lead">"Every footprint fits, but a shopkeeper disagrees."</p>
      if remarks.first() is some(remark) { <Objection remark={remark}/> }
    }
    :solved => {
      <div class="closing">
        <p class="lead solved">"That's just how it happened."</p>
        if NightNumber.of(casebook.number + 1) is some(next) {
          <button class="primary small" on.click={casebook.turn_to(next)}>"Next night"</button>
        }
      </div>
      <p>{casebook.tonight.story.ending}</p>
    }
  }
  if casebook.tonight.evidence.has_van and casebook.notes.theory.van is none {
    <p>"You haven't parked the van yet. Click the snow where you think it stood."</p>
  }
  if @has_strays {
    <p><span class="swatch red"></span>"Your theory puts more people here than the snow shows."</p>
  }
  if @stretches.any(stretch => stretch.is_unexplained()) {
    <p><span class="swatch dashed"></span>"These prints are still unaccounted for."</p>
  }
}

pub view Objection(remark: Remark) {
  <p class="objection">
    if gossip.unheard.has(remark) {
      "Have a word with {remark.shop.keeper} at the {remark.shop.title}."
    } else {
      "Remember what {remark.shop.keeper} told you: {remark.fact.sentence()}"
    }
  </p>
}
