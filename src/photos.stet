// The photos that show a question's damage.
import calls
import server/backend { After, Request, Tx, User }
import server/backend_uploads { SavedFile }
import server/http
import ./access
import ./metadata
import ./records { Photo }
import ./state { database, State }

const max_photos = 8

pub type PhotoFile = calls.Upload<15_000_000>

export mutation add(_user: User, question_id: Text, photo: PhotoFile) -> After<NewPhoto, ()> {
  run in background

  bytes = metadata.strip(photo.bytes) else fail calls.invalid("Choose a JPEG or PNG picture.")
  After(NewPhoto { question_id, photo: calls.Upload { ..photo, client_file_name: "photo", bytes } })
}

data NewPhoto { question_id: Text, photo: PhotoFile }

NewPhoto is backend_uploads.Change {
  fn save(self, _user: User, edit db: State, edit tx: Tx, file: SavedFile) {
    var question = access.question(db, access.actor(tx), @question_id, :add_photo)
    if question.photos.size >= max_photos {
      fail calls.invalid("A question can have up to {max_photos} photos.")
    }

    question.photos.push(Photo { id: tx.new_id(), added_at: tx.now, file })
    db.questions.put(@question_id, question)
  }
}

export mutation remove(edit db: State, edit tx: Tx, question_id: Text, id: Text) {
  var question = access.question(db, access.actor(tx), question_id, :remove_photo)
  question.photos.retain(photo => photo.id != id)
  db.questions.put(question_id, question)
}

pub fn send(
  caller: http.SignedIn<Text>,
  edit out: http.Stream,
  request: Request,
  question_id: Str,
  id: Str,
) {
  (folder, now) = (database.upload_folder(), Clock.now())
  backend_uploads.send(request, caller, database.state(), folder, edit out, (db, user) => {
    question = access.question(db, access.viewer(user, now), question_id, :read)
    question.photos.first_where(photo => photo.id == id)?.file else fail calls.not_found()
  })
}
