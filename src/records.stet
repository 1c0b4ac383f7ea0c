// The rows that the server saves. A form shows the message that follows each `where`.
import json { Json }
import time
import unicode
import server/backend_uploads { SavedFile }
import server/store
import ../share/registrations
import ../share/trades { Trade }

pub type UserName = Text
  where not it.is_blank() and it.char_count() <= 100, "Enter a name of up to 100 characters."

// Two names are the same if their keys are. That ignores case and spacing, but not accents.
pub fn name_key(name: Str) -> Text { unicode.name_key(unicode.words(name).join(" ")) }

// ## Questions

pub type Title = Text
  where not it.is_blank() and it.char_count() <= 140, "Ask your question in up to 140 characters."

pub type Glider = Text
  where not it.is_blank() and it.char_count() <= 60, "Name the glider in up to 60 characters."

pub type Description = Text
  where not it.is_blank() and it.char_count() <= 5_000,
    "Describe the damage in up to 5,000 characters."

// What the asker wrote.
pub data Problem { title: Title, glider: Glider, description: Description }

pub data Photo { id: Text, added_at: Moment, file: SavedFile }

// A closed question takes no more advice, and no longer asks for checkers.
pub data Question {
  asker_id: Text,
  asked_at: Moment,
  problem: Problem,
  photos: List<Photo> = [],
  is_closed: Bool = false,
}

// ## Advice

pub type Instructions = Text
  where not it.is_blank() and it.char_count() <= 10_000,
    "Write your advice in up to 10,000 characters."

pub type Source = Text where it.char_count() <= 200, "Keep the source to 200 characters."
pub type Trades = List<Trade> where it.size >= 1, "Tick at least one trade."

// What the author wrote, which is all that a checker signs for.
pub data Content { text: Instructions, trades: Trades, source: Source = "" }

pub data Signature { trade: Trade, signer_id: Text, signed_at: Moment }

pub type Reason = Text
  where not it.is_blank() and it.char_count() <= 2_000, "Give a reason, in up to 2,000 characters."

// `version` is the one that its checker had read. Their trade needn't be ticked, since leaving it
// out may be just what's wrong.
pub data Objection {
  trade: Trade,
  objector_id: Text,
  reason: Reason,
  raised_at: Moment,
  version: Int,
  closing: Closing? = none,
}

pub fn Objection.is_open(self) -> Bool { @closing is none }

// `overruled_because` is none if the objection's own checker lifted it.
pub data Closing { closer_id: Text, at: Moment, overruled_because: Reason? }

pub data Advice {
  question_id: Text,
  author_id: Text,
  given_at: Moment,
  content: Content,
  version: Int = 1,
  signatures: List<Signature> = [],
  objections: List<Objection> = [],
  withdrawn_by: Text? = none,
}

pub fn Advice.is_withdrawn(self) -> Bool { @withdrawn_by is not none }

pub fn Advice.is_signed_by(self, person_id: Str, trade: Trade) -> Bool {
  // The rules, the claims and the code all call this.
  claim result == any it in @signatures { it.signer_id == person_id and it.trade == trade }

  @signatures.any(it => it.signer_id == person_id and it.trade == trade)
}

// Whether this person has an open objection to it.
pub fn Advice.is_opposed_by(self, person_id: Str) -> Bool {
  @objections.any(it => it.objector_id == person_id and it.is_open())
}

// ## The history of advice

pub type Deed =
  | gave(Content)
  | edited(content: Content, signatures_cleared: Int)
  | signed(Trade)
  | took_back(Trade)
  | objected(trade: Trade, reason: Text, signatures_taken_back: Int)
  | lifted(objection: Text)
  | set_aside(objection: Text, because: Text)
  | withdrew

// `version` is the advice's, once the deed was done. If there's a `reason_place`, the deed is an
// objection whose reason is left empty here. A full server only takes a small change, and a second
// copy would halve the reason that fits.
pub data Event {
  at: Moment,
  actor_id: Text,
  version: Int,
  deed: Deed,
  reason_place: ReasonPlace? = none,
}

// An objection's place in its advice's list, and the bytes in its reason.
pub data ReasonPlace { number: Size, size: Size }

// The deed with all of its words. `advice` is the one whose history this is in.
pub fn Event.full_deed(self, advice: Advice) -> Deed {
  (:objected(trade, _, signatures_taken_back), some(place)) =
    (@deed, @reason_place) else return @deed
  objection = advice.objections.get(place.number) else panic("an objection is never erased")
  :objected(trade, objection.reason, signatures_taken_back)
}

// ## Repairs

pub type Registration = Text
  where registrations.is_valid(it),
    "Enter up to 12 letters from A to Z, digits, hyphens and spaces, such as D-1234."

// `writing_id` is the entry of the advice's history that has the words which were followed. That
// never changes, and a copy here could take forty times the room that a repair counts as.
// `history_size`, here and below, is how many entries that history had at the time.
pub data Repair {
  aircraft_key: Text,
  advice_id: Text,
  starter_id: Text,
  started_at: Moment,
  history_size: Size,
  version: Int,
  writing_id: Text,
  trades: Trades,
  signatures: List<Signature>,
  ending: Ending? = none,
  clearances: List<Clearance> = [],
}

// Its starter is its repairer until it's handed over. Ask `State.repairer_of`.
pub Repair is store.Row { starter_id as "repairer_id" }

pub data Handover { by_id: Text, from_id: Text, to_id: Text, at: Moment, history_size: Size }

pub type Note = Text
  where not it.is_blank() and it.char_count() <= 2_000, "Write a note, in up to 2,000 characters."

pub type Outcome = finished | abandoned

pub data Ending { outcome: Outcome, ender_id: Text, at: Moment, history_size: Size, note: Note }

// `ends_doubt` is whether its trade was the last that remained.
pub data Clearance {
  trade: Trade,
  checker_id: Text,
  at: Moment,
  history_size: Size,
  note: Note,
  ends_doubt: Bool,
}

// ## Qualifications

pub type Basis = Text where it.char_count() <= 200, "Keep this to 200 characters."

// One person's right to check one trade. `basis` is what it rests on, such as a course or a
// license. With no `last_day`, it lasts until a leader ends it.
pub data Qualification { last_day: time.Date?, basis: Basis = "" }

// A leader sets the whole row, and every member may read it.
pub Qualification is Json

pub fn Qualification.is_valid_on(self, day: time.Date) -> Bool {
  if @last_day is some(last_day) { day <= last_day } else { true }
}

// A leader's change to the register. `qualification` is none if they ended it.
pub data RegisterEntry {
  at: Moment,
  leader_id: Text,
  person_id: Text,
  trade: Trade,
  qualification: Qualification?,
}
