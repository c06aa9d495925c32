// A removal takes a listing's pause with it, so it mustn't overlap an upload that needs that pause.
// Whichever of the two asks second is told no.

pub shared port Interlock = Bolts {
  begin_step,
  begin_removal,
  was_removed,
  begin_upload,
  end_upload,
}

pub type Bolts {
  removed: Set<Text> = Set(),    // the ids whose removal has begun during this step
  uploading: Set<Text> = Set(),  // the ids whose pause has to stay for now
}

pub fn Bolts.new() -> Bolts { Bolts {} }

// A step begins with a fresh copy of the ledger, which knows of every earlier removal.
pub fn Bolts.begin_step(edit self) { @removed.clear() }

pub fn Bolts.begin_removal(edit self, id: Text) -> Bool {
  if @uploading.has(id) { return false }
  @removed.add(id)
  true
}

pub fn Bolts.was_removed(self, id: Text) -> Bool { @removed.has(id) }

pub fn Bolts.begin_upload(edit self, id: Text) -> Bool {
  if @removed.has(id) { return false }
  @uploading.add(id)
  true
}

pub fn Bolts.end_upload(edit self, id: Text) { @uploading.swap_remove(id) }

test "whichever of a removal and an upload asks second is told no" {
  var bolts = Bolts()
  expect bolts.begin_upload("a") and not bolts.begin_removal("a") and not bolts.was_removed("a")
  bolts.end_upload("a")
  expect bolts.begin_removal("a") and not bolts.begin_upload("a") and bolts.begin_upload("b")
  bolts.begin_step()
  expect bolts.begin_upload("a")
}
