// Says whether loading would take a save as finished. It's here since demo/tests/ can't see inside.
pub fn is_marked_done(number: Int) -> Bool { done_saves(saved_files()).has(number) }
