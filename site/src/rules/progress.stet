// The tricks that a child has done, as they're saved in her browser.
import json { Json }
import ./tricks { Trick }

// This holds names and not Tricks, so that one from another version of the page is kept, and
// doesn't make the rest unreadable. So check can't see that a trick was renamed, but a test does.
pub type Progress = distinct List<Text>
Progress is Json

pub fn Progress.has_done(self, trick: Trick) -> Bool { @value.has(trick.name) }

pub fn Progress.record(edit self, trick: Trick) {
  // Winning a trick loses nothing that was saved, and marks no other as done.
  claim every name: Text {
    @value.has(name) == (name == trick.name or old @value.has(name))
  }

  claim every other: Trick { @has_done(other) == (other == trick or old @has_done(other)) }

  if not @has_done(trick) { @value.push(trick.name) }
}
