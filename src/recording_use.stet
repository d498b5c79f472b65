// What draws on a recording, and so keeps it from being deleted.
import ./state { State }

// `takes` includes their punch-ins.
pub type Keeper = takes | deliveries

// Returns none if the recording is free. If both draw on it, this names the takes.
pub fn keeper_of(state: State, recording: Str) -> Keeper? {
  claim (result is not none) == is_drawn_on(state, recording)

  if state.takes.count_by(it => it.recording, recording) > 0 { return :takes }
  if state.deliveries.count_by(it => it.recording, recording) > 0 { return :deliveries }
  none
}

pub spec fn is_drawn_on(state: State, recording: Str) -> Bool {
  any id: Text {
    state.takes.row(id) is some(chosen)
      and (chosen.clip.recording == recording
        or chosen.punch_ins.any(punch_in => punch_in.clip.recording == recording))
  }
    or any id: Text {
      state.deliveries.row(id) is some(delivery) and delivery.draws_on(recording)
    }
}
