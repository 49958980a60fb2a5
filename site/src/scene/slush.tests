import ../rules/calendar { last_night, story_for }
import ../rules/night { Night }

test "no label lies on a track other than its own" {
  shown = Night(story_for(each(1..=last_night))).evidence.tracks
  for track in shown.filter(it => it.walkers > 1) {
    spot = clearest_spot(track, shown)
    expect shown.filter(it => it.leg.is_within(62, spot)) == [track]
  }
}
