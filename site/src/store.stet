// The ranch and its plan, which are saved in the browser.
import json { Json }
import storage
import ./model/plan { Move }
import ./model/ranch { Ranch }
import ./model/sample { sample_moves, sample_ranch }

pub const storage_key = "waiting-for-rain"

pub data Saved { ranch: Ranch, moves: List<Move> }
pub Saved is Json

live slot = storage.slot(storage_key, Saved { ranch: sample_ranch, moves: sample_moves })

pub live ranch = @slot.value.ranch
pub live moves = @slot.value.moves
