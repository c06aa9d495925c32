// What one service's calls leave word of while they're under way. They can't edit its ledger, which
// the lookout is using meanwhile.

pub shared port Desk = Slips {
  resume_at,
  note_resume_at,
  note_mistake,
  mistakes,
  begin_step,
  end_step,
  is_step_over,
  set_acting,
  is_acting,
  withdraw,
  is_withdrawn,
  begin_upload,
  end_upload,
}

pub type Slips {
  next_samples: Map<Text, Int> = Map(),  // by id, the one after the last that failed
  wrong_samples: Map<Text, Text> = Map(),
  step_is_over: Bool = false,
  lookout_is_acting: Bool = false,
  withdrawn: Set<Text> = Set(),  // the ids whose removal has begun during this step
  uploading: Set<Text> = Set(),  // the ids whose pause has to stay for now
}

pub fn Slips.new() -> Slips { Slips {} }

pub fn Slips.resume_at(self, id: Text) -> Int { @next_samples.get(id) else 0 }
pub fn Slips.note_resume_at(edit self, id: Text, at: Int) { @next_samples[id] = at }

pub fn Slips.note_mistake(edit self, id: Text, mistake: Text) { @wrong_samples[id] = mistake }
pub fn Slips.mistakes(self) -> Map<Text, Text> { @wrong_samples }

pub fn Slips.begin_step(edit self) {
  @step_is_over = false
  @withdrawn.clear()
}

pub fn Slips.end_step(edit self) { @step_is_over = true }
pub fn Slips.is_step_over(self) -> Bool { @step_is_over }

pub fn Slips.set_acting(edit self, is_acting: Bool) { @lookout_is_acting = is_acting }
pub fn Slips.is_acting(self) -> Bool { @lookout_is_acting }

// A removal takes the pause with it, so it can't overlap an upload that needs that pause. Whichever
// asks second is told no.
pub fn Slips.withdraw(edit self, id: Text) -> Bool {
  if @uploading.has(id) { return false }
  @withdrawn.add(id)
  true
}

pub fn Slips.begin_upload(edit self, id: Text) -> Bool {
  if @withdrawn.has(id) { return false }
  @uploading.add(id)
  true
}

pub fn Slips.end_upload(edit self, id: Text) { @uploading.swap_remove(id) }
pub fn Slips.is_withdrawn(self, id: Text) -> Bool { @withdrawn.has(id) }
