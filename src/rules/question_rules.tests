import server/attachments
import server/backend_uploads { SavedFile }
import ../records { Photo, Question }
import ./samples { broken_by, now, question_by, sample_state }

test "nobody asks in someone else's name" {
  expect broken_by("ann", db => db.questions.put("new", question_by("ann"))) is none
  expect broken_by("bo", db => db.questions.put("new", question_by("ann")))
    == "nobody asks in someone else's name"
  expect broken_by("lea", :leader, db => db.questions.put("skid", question_by("lea")))
    == "nobody asks in someone else's name"
}

fn retitle(edit db: State, id: Str) { _ = db.questions.update(id, it => it.problem.title = "Spar") }

test "only its asker rewords a question, and only they or a leader close it" {
  rule = "only its asker rewords a question, and only they or a leader close it"
  closed = Question { ..question_by("ann"), is_closed: true }
  expect broken_by("ann", db => retitle(edit db, "skid")) is none
  expect broken_by("lea", :leader, db => retitle(edit db, "skid")) == rule
  expect broken_by("lea", :leader, db => db.questions.put("rib", closed)) is none
  expect broken_by("bo", db => db.questions.put("rib", closed)) == rule
  expect broken_by("bo", db => db.questions.remove("skid")) == rule
}

test "a question that has advice stays as it was asked" {
  rule = "a question that has advice stays as it was asked"
  expect broken_by("ann", db => retitle(edit db, "rib")) == rule
  expect broken_by("ann", :leader, db => db.questions.remove("rib")) == rule
}

test "only its asker adds a photo to a question, and only a leader removes one after advice" {
  rule = "only its asker adds a photo to a question, and only a leader removes one after advice"
  file = SavedFile { file: attachments.fake_file(), name: "photo", media_type: "image/jpeg" }
  pictured = Question { ..question_by("ann"), photos: [Photo { id: "1", added_at: now, file }] }
  expect broken_by("ann", db => db.questions.put("rib", pictured)) is none
  expect broken_by("lea", :leader, db => db.questions.put("rib", pictured)) == rule

  var before = sample_state()
  for id in ["rib", "skid"] { before.questions.put(id, pictured) }
  bare = question_by("ann")
  expect broken_by("ann", :member, before, db => db.questions.put("skid", bare)) is none
  expect broken_by("ann", :member, before, db => db.questions.put("rib", bare)) == rule
  expect broken_by("lea", :leader, before, db => db.questions.put("rib", bare)) is none
}
