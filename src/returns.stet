// A loaner's row doesn't show why a loan ended. So whoever takes a bike back also records that
// here, and the rules let a loan end only in a change that did. main.stet lists who may.
import server/store

// By the loaner's id. The rules only compare the two ends of one change, so this needn't be saved.
pub type Returns { counts: store.Table<Text, Int, store.Unsaved> = store.Table() }

pub Returns is store.Tables

pub fn Returns.new() -> Returns { Returns {} }

pub fn Returns.count(self, loaner_id: Str) -> Int { @counts.get(loaner_id) else 0 }

pub fn Returns.record(edit self, loaner_id: Str) { @counts.put(loaner_id, @count(loaner_id) + 1) }
