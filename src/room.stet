// How much may be written. Anyone can join and advice is never erased, so without these limits a
// stranger could make a screen too large to send, for good.
import ./records { Deed, Event, Problem }

// For all of one member's questions, advice, edits, objections, repairs and handovers.
pub const bytes_per_member = 10_000_000

// A short post counts as this much, so that there can't be millions of them.
const least_bytes_per_post = 1_000

pub const bytes_per_repair = 1_000
pub const bytes_per_handover = 1_000

pub const advice_per_question = 200

// So that one member can't use up all of a question's places.
pub const advice_per_author = 20

pub fn taken_by_question(problem: Problem) -> Size {
  counted(problem.title.size + problem.glider.size + problem.description.size)
}

// Gives none for a deed that takes no room. An objection takes some, but is accepted without it.
pub fn taken_by_deed(deed: Deed) -> Size? {
  match deed {
    :gave(content) | :edited(content, _) => counted(content.text.size + content.source.size)
    :objected(_, reason, _) => counted(reason.size)
    :signed(_) | :took_back(_) | :lifted(_) | :set_aside(_, _) | :withdrew => none
  }
}

pub fn taken_by_event(event: Event) -> Size? {
  if event.reason_place is some(place) { counted(place.size) } else { taken_by_deed(event.deed) }
}

// No post comes near the upper bound, which is there to show that this is a Size.
fn counted(bytes: Int) -> Size { bytes.clamp(least_bytes_per_post, bytes_per_member) }
