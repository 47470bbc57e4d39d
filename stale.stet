// What a scan finds, and how a finder remembers it for the proofs.

// A word that points into quarantine. Its position is an offset in the heap or an index of the
// roots, and its target is the offset that it points at.
pub data StaleWord { position: Size, target: Size }

// Every word that a finder has been told of. It only exists in proofs, so each finder can store as
// little as it needs, and claim how that follows from this.
pub data Noted { words: ProofOnly<List<StaleWord>> = proof_only([]) }

pub spec fn Noted.has(self, position: Size, target: Size) -> Bool {
  @words.has(StaleWord { position, target })
}

pub inline fn Noted.add(edit self, word: StaleWord) { @words = proof_only(@words + [word]) }
