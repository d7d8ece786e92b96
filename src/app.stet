// What the salesperson has chosen so far. This module knows nothing about the screen.
import ./load { Syndicate }

// The state is copied for each key, so its large parts are Frozen.
pub data App { syndicate: Frozen<Syndicate>, selected: Size = 0 }

pub fn App.new(take syndicate: Syndicate) -> App { App { syndicate: Frozen.of(syndicate) } }
