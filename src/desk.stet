// What one service's calls leave word of while they're under way, when they can't edit its ledger.

pub shared port Desk = Slips { resume_at, note_resume_at }

pub type Slips {
  next_samples: Map<Text, Int> = Map(),  // by id, the one after the last that failed
}

pub fn Slips.new() -> Slips { Slips {} }

pub fn Slips.resume_at(self, id: Text) -> Int { @next_samples.get(id) else 0 }
pub fn Slips.note_resume_at(edit self, id: Text, at: Int) { @next_samples[id] = at }
