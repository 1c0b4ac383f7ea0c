import test_tabs { css }
import server/scenarios { TestClient, anonymous, kill, start, wait }
import ./account { joined, signed_in }
import ./advice { advised }
import ./main { play }
import ./metadata { phone_photo }
import ./questions { asked }
import ./thread

with scenarios

pub fn add_photo(member: TestClient, question_id: Str, bytes: [u8] = phone_photo()) {
  file: PhotoFile = calls.Upload {
    client_file_name: "rib.jpg",
    client_content_type: "image/jpeg",
    bytes,
  }

  member.send(Server.photos.add(question_id, file))
}

fn photo_ids(member: TestClient, question_id: Str) -> List<Text> {
  member.send(Server.thread.get(question_id)).photos.map(photo => photo.id)
}

test "members get a photo without its hidden notes, and visitors don't get it" {
  play(() => {
    (ann, bo) = (joined("ann"), joined("bo"))
    id = asked(ann)
    add_photo(ann, id)
    kill()
    start([])
    address = "/photos/{id}/{photo_ids(bo, id)[0]}"
    reply = bo.get(address)
    expect reply.status() == 200 and reply.contains("table") and not reply.contains("home")
    expect anonymous().get(address).status() == 401
  })
}

test "only the asker adds photos, which have to be pictures, and up to eight" {
  play(() => {
    ann = joined("ann")
    id = asked(ann)
    expect add_photo(signed_in("admin"), id) fails e and e.kind is :forbidden
    expect add_photo(ann, id, "<svg/>") fails e and e.message == "Choose a JPEG or PNG picture."
    for _ in 0..8 { add_photo(ann, id) }
    expect add_photo(ann, id) fails e and e.message == "A question can have up to 8 photos."
  })
}

test "once there's advice, a new photo is marked, and only a leader can remove one" with test_tabs {
  play(() => {
    (ann, bo) = (joined("ann"), joined("bo"))
    id = asked(ann)
    add_photo(ann, id)
    removing = Server.photos.remove(id, photo_ids(ann, id)[0])
    expect bo.send(removing) fails e and e.kind is :forbidden
    _ = advised(bo, id, [:wood])
    wait(1m)
    add_photo(ann, id)
    expect bo.open_tab("/questions/{id}").texts(css(".photos button")) == ["", "Added after advice"]
    expect ann.send(removing) fails e and e.kind is :forbidden
    signed_in("admin").send(removing)
    expect photo_ids(ann, id).size == 1
  })
}

test "the asker drops in two photos, looks through them and removes one" with test_tabs {
  set_time_limit(2m)
  play(() => {
    ann = joined("ann")
    id = asked(ann)
    tab = ann.open_tab("/questions/{id}")
    for name in ["a.jpg", "b.jpg"] { tab.add_file(name, "image/jpeg", phone_photo()) }
    tab.drop_files("Add photos", ["a.jpg", "b.jpg"])
    wait(5s)
    first_id = copy photo_ids(ann, id)[0]
    tab.click("Open photo 1")
    tab.click("Next photo")
    expect tab.has_text(css(".caption"), "Photo 2 of 2")
    tab.click("Remove photo")
    tab.click("Remove")
    expect photo_ids(ann, id) == [first_id] and tab.count(css(".photos img")) == 1
  })
}
