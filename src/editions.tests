import server/scenarios { anonymous }
import ./scenes { log_in, sign_up, with_server }

const heart_sutra = `{"title":"ཤེས་རབ་སྙིང་པོ","blocks":"Derge"}`

test "only a librarian adds an edition" with scenarios {
  with_server(() => {
    expect anonymous().post("/editions", heart_sutra).status() == 401
    expect sign_up("ann").post("/editions", heart_sutra).status() == 403
    added = log_in("head").post("/editions", heart_sutra)
    expect added.status() == 201 and added.text_at("title") == "ཤེས་རབ་སྙིང་པོ"
  })
}
