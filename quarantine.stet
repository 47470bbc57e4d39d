// A heap that holds freed blocks in quarantine, and releases them in batches once a sweep finds
// that nothing points at them.

pub module
