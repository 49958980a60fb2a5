// The open night, and the player's notes on every night, which are kept in the browser.
import json { Json }
import storage
import ../rules/calendar { NightNumber, story_for }
import ../rules/evening { Van }
import ../rules/night { Night }
import ../rules/theory { Theory }
import ../rules/town { Shop }

// `hints` has the positions of the clues that were shown before the night was solved.
pub data Notes {
  number: Int,
  theory: Theory,
  heard: List<Shop> = [],
  hints: List<Int> = [],
  false_starts: Int = 0,
  is_solved: Bool = false,
}

Notes is Json

data Saved { last_opened: Int = 1, notes: List<Notes> = [] }
Saved is Json

live saved = storage.slot("casebook", Saved {})

pub var number: NightNumber = NightNumber.of(@saved.value.last_opened) else 1
pub live tonight = Night(story_for(@number))
pub live solved_numbers = @saved.value.notes.filter(it => it.is_solved).map(it => it.number)

live blank_notes = Notes { number: @number, theory: Theory(@tonight.evidence.cast) }
pub live notes = @saved.value.notes_like(@blank_notes, @tonight)

fn Saved.notes_like(self, blank: Notes, open: Night) -> Notes {
  @notes.first_where(it => it.number == blank.number and it.theory.suits(open.evidence)) else blank
}

pub fn jot(change: pure fn(edit Notes)) {
  (blank, open) = (@blank_notes, @tonight)
  @saved.change(all => {
    var changed = all.notes_like(blank, open)
    change(edit changed)
    all.notes.retain(it => it.number != blank.number)
    all.notes.push(changed)
  })
}

pub fn turn_to(wanted: NightNumber) {
  @number = wanted
  @saved.change(all => all.last_opened = wanted)
}

pub fn park(van: Van) { jot(notes => notes.theory.van = van) }
