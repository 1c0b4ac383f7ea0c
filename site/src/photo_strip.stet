// A question's photos, and the viewer that zooms in on them.
import icons { Icon }
import locale
import uploads
import extra/zoomable { Zoomable }
import widgets/dialog
import ../../src/photos
import ../../src/thread { Thread }

pub view PhotoStrip(shown: Thread) {
  var open_id: Text? = none

  action attach(file: File, question_id: Text) {
    overlap if running

    _ = await uploads.send(
      file,
      () => await Server.photos.add(question_id, file),
      group: question_id,
    )
  }

  if not shown.photos.is_empty() {
    <div class="photos">
      for i, photo in shown.photos {
        <button class="plain" aria-label="Open photo {i + 1}" on.click={@open_id = photo.id}>
          <img src="/photos/{shown.id}/{photo.id}" alt="" loading="lazy"/>
          if photo.is_later_than_advice { <small>"Added after advice"</small> }
        </button>
      }
    </div>
  }
  if shown.allowed.has(:add_photo) {
    <uploads.DropZone
      class="adding no-print"
      on.files={for file in value { attach(file, shown.id) }}
    >
      <uploads.FileButton
        class="small"
        accept="image/jpeg,image/png"
        on.files={for file in value { attach(file, shown.id) }}
      >
        <Icon name={icons.camera}/>
        "Add photos"
      </uploads.FileButton>
      <small class="muted">"A close-up with a ruler beside the damage helps most."</small>
      <uploads.UploadList group={shown.id}/>
    </uploads.DropZone>
  }
  if shown.photos.find_where(photo => photo.id == @open_id) is some(index) {
    <Viewer
      shown={shown}
      index={index}
      on.move={@open_id = shown.photos.get(value)?.id}
      on.close={@open_id = none}
    />
  }
}

view Viewer(shown: Thread, index: Size, on.move: Size, on.close) {
  action remove(id: Text) {
    skip if running

    if await dialog.confirm("Remove this photo?", accept: "Remove", is_destructive: true) {
      await Server.photos.remove(shown.id, id)
    }
  }

  photo = shown.photos.get(index) else return

  <dialog.Dialog class="viewer" aria-label="Photos" on.close={on.close()}>
    <header class="row">
      <p class="caption">
        "Photo {index + 1} of {shown.photos.size} · {locale.date_time(photo.added_at)}"
      </p>
      <button
        class="ghost icon end"
        aria-label="Previous photo"
        disabled={index == 0}
        on.click={if index > 0 { on.move(index - 1) }}
      >
        <Icon name={icons.chevron_left}/>
      </button>
      <button
        class="ghost icon"
        aria-label="Next photo"
        disabled={index + 1 == shown.photos.size}
        on.click={on.move(index + 1)}
      >
        <Icon name={icons.chevron_right}/>
      </button>
      if shown.allowed.has(:remove_photo) {
        <button class="ghost icon" aria-label="Remove photo" on.click={remove(photo.id)}>
          <Icon name={icons.trash_2}/>
        </button>
      }
      <button class="ghost icon" aria-label="Close" on.click={on.close()}>
        <Icon name={icons.x}/>
      </button>
    </header>
    <div class="frame">
      <Zoomable
        label="Photos"
        fills={true}
        index={index}
        count={shown.photos.size}
        on.swipe={on.move(value)}
      >
        <img src="/photos/{shown.id}/{photo.id}" alt="Photo {index + 1} of the damage"/>
      </Zoomable>
    </div>
  </dialog.Dialog>
}
