// What the command and its workers say to each other, as lines of JSON. A worker is sent a Job, and
// says when it's ready. Then it's sent one Assignment at a time, and says when each is done. It
// sends heartbeats throughout.
part proofs/protocol

import json { Json }
import ./puzzle { Puzzle }
import ./search { Budget, Finding, Opening }

pub data Job { puzzle: Puzzle, budget: Budget }
pub data Assignment { opening: Opening }
pub type Reply = heartbeat | ready | done(Finding)

pub Job is Json
pub Assignment is Json
pub Reply is Json

pub const heartbeat_interval = 250ms

pub fn line<T: Json>(message: T) -> Text { json.encode(message) + "\n" }
