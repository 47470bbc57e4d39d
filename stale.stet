// What a scan finds.

// A word that points into quarantine. Its position is an offset in the heap or an index of the
// roots, and its target is the offset that it points at.
pub data StaleWord { position: Size, target: Size }
