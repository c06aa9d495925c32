// A step's calls can take minutes. So a lookout reads the service meanwhile, and takes down or
// pauses whatever it finds to be wrong.
part of publish

// The lookout leaves a quick step alone. With the five seconds between rounds, these times keep a
// wrong listing from being on sale for more than 15 s.
const first_look = 1s
const look_interval = 3s

// A pause that the lookout sets has failed if it takes longer than this.
const pause_time_limit = 3s

// How long a step that has ended waits for the lookout to finish what it's doing.
const time_to_finish = 3s

// Like `take_turns`, but with a lookout. The calls go by the run as it was at the start, and ask
// the Interlock what has been taken down since.
fn Run.take_turns_with_lookout<T: Owned>(
  edit self,
  step: Step,
  due: [Text],
  call: concurrent fn(Run, Text) -> T fails error.Error,
) -> List<(Text, Answer<T>)> {
  if due.is_empty() { return [] }

  ids = @in_turn(step, due)
  known = copy self
  being_paused = if step is :pause { Set.of(ids) } else { Set() }
  Interlock.begin_step()
  with Lookout = Activity { changed: tasks.Notify.new() } {
    (_, answers) = tasks.race(
      () => @keep_lookout(being_paused),
      () => {
        answered = call_each(ids, id => call(known, id))
        if not ends_in_silence(answered) { let_lookout_finish() }
        answered
      },
    )

    @note_turns(step, ids, answers)
  }
}

// It also ends the step, by returning, once one of the owner's files has changed.
fn Run.keep_lookout(edit self, being_paused: Set<Text>) {
  claim before Api.set_pause(_, _, _) { (old self).ledger.can_pause }

  var interval = first_look
  while tasks.sleep(interval) is :woke and not @watch.has_changed() {
    interval = look_interval

    // If the service stays silent, the reading that follows the step will say so.
    entries = @api.entries() catch _ { continue }
    collect_pricings(edit @ledger)
    @ledger.note_faults(entries)

    Lookout.set_busy(true)
    @take_down(@ledger.past_mending())
    @pause_quickly(@ledger.awaiting_pause().filter(id => not being_paused.has(id)))
    Lookout.set_busy(false)
  }
}

// The lookout can't wait long, so it tries one batch, and a slow pause counts as a failed one.
fn Run.pause_quickly(edit self, due: [Text]) {
  ids = @in_turn(:pause, due)
  answers = @take_turns(:pause, ids.first_items(calls_at_once), (known, id) => {
    tasks.limit_waits(pause_time_limit, () => known.api.set_pause(id, known.ledger.pause_for(id)))
  })

  @note_pauses(answers)
}

// ## The end of a step

// The end of a step cancels the lookout. A removal that's cut short counts as one that may land
// late, which can hold an upload back for a minute. So a short wait is worth it, unless the service
// has gone silent.
fn let_lookout_finish() {
  _ = Lookout.changes().wait_until(time_to_finish, () => not Lookout.is_busy())
}

// Whether the lookout is in the middle of taking down or pausing what it has found.
shared port Lookout = Activity { set_busy, is_busy, changes }

type Activity { busy: Bool = false, changed: tasks.Notify }

fn Activity.set_busy(edit self, busy: Bool) {
  @busy = busy
  @changed.wake_all()
}

fn Activity.is_busy(self) -> Bool { @busy }
fn Activity.changes(self) -> tasks.Notify { @changed }
