// The page's state. Only your choices are saved, and the mail is worked out from them.
import json { Json }
import storage
import ./story/handover
import ./vacation { Change, Vacation }

data Saved is Json { vacation: Vacation }

live store = storage.slot("nineteenth", Saved { vacation: Vacation(handover.first_draft) })

pub live trip = @store.value.vacation
pub live rules = @trip.rules()

pub fn change_rule(change: Change) -> Bool { @store.change(it => it.vacation.change_rule(change)) }
